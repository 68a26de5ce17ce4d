Address,Title
/,Home
/our-story,About us
/contact,Contact us
/visit,Visit: opening hours and directions
/help/delivery,Delivery and returns
/help/wholesale,Trade and wholesale
/privacy,Privacy policy
/plants,All plants
/plants/tree-fern,Soft tree fern
/plants/japanese-painted-fern,Japanese painted fern
/plants/harts-tongue,Hart's tongue fern
/plants/shuttlecock-fern,Shuttlecock fern (ostrich fern)
/plants/royal-fern,Royal fern
/plants/maidenhair,Himalayan maidenhair
/plants/hosta-halcyon,Hosta 'Halcyon'
/plants/hosta-june,Hosta 'June'
/plants/christmas-rose,Christmas rose
/plants/solomons-seal,Solomon's seal
/plants/foxglove,Native foxglove
/plants/lungwort,Lungwort 'Blue Ensign'
/plants/snowdrop,Common snowdrop
/plants/double-snowdrop,Double snowdrop
/plants/english-bluebell,English bluebell
/plants/wood-anemone,Wood anemone
/plants/winter-aconite,Eranthis hyemalis
/journal,Journal
/journal/wrapping-tree-ferns,Wrapping tree ferns for winter
/journal/dry-shade,Twelve plants for dry shade
/journal/slugs-and-hostas,Slugs and hostas
/journal/snowdrops-in-the-green,Planting snowdrops in the green
/journal/ferns-from-spores,Growing ferns from spores
/journal/building-a-stumpery,Building a stumpery
/journal/peat-free,Why we went peat free
/journal/chelsea-2026,Our Chelsea diary 2026
/guides/leaf-mould,Making leaf mould
/guides/dividing-hostas,How to divide hostas
/guides/watering-pots,Watering guide: pots
/guides/watering-borders,Watering guide: borders
/guides/choosing-ferns,Which fern goes where?
/events,"What's on: open days, walks and fairs"
/events/wreath-making,Wreath making
/gift-cards,Gift cards
