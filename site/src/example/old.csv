Address,Title,Visits
/,Home,18400
/index.html,Home,2150
/about-us.html,About Us,1320
/contact.html,Contact Us,2480
/opening-times.html,Opening Times & Directions,3950
/delivery.html,Delivery Information,1140
/privacy,Privacy Policy,95
/guestbook.html,Sign Our Guestbook,38
/links.html,Links We Like,21
/catalogue/index.html,Plant Catalogue,5200
/catalogue/ferns/tree-fern.html,Soft Tree Fern,6840
/catalogue/ferns/japanese-painted-fern.html,Japanese Painted Fern,4310
/catalogue/ferns/harts-tongue.html,Hart's Tongue Fern,1760
/catalogue/ferns/ostrich-fern.html,Ostrich Fern,1490
/catalogue/ferns/royal-fern.html,Royal Fern,870
/catalogue/ferns/maidenhair.html,Maidenhair Fern,1210
/catalogue/shade/hosta-halcyon.html,Hosta 'Halcyon',4720
/catalogue/shade/christmas-rose.html,Christmas Rose,2260
/catalogue/shade/solomons-seal.html,Solomon's Seal,940
/catalogue/shade/foxglove.html,Wild Foxglove,1580
/catalogue/shade/lungwort.html,Lungwort 'Blue Ensign',410
/catalogue/shade/toad-lily.html,Toad Lily,160
/catalogue/bulbs/snowdrop.html,Common Snowdrop,2890
/catalogue/bulbs/english-bluebell.html,English Bluebell,2040
/catalogue/bulbs/wood-anemone.html,Wood Anemone,730
/catalogue/bulbs/winter-aconite.html,Winter Aconite,520
/blog/2019/11/wrapping-tree-ferns.html,Wrapping Tree Ferns for Winter,5630
/blog/2020/03/dry-shade.html,Ten Plants for Dry Shade,4480
/blog/2020/05/slugs-and-hostas.html,Slugs and Hostas,3120
/blog/2021/02/snowdrops-in-the-green.html,Planting Snowdrops in the Green,1670
/blog/2021/08/ferns-from-spores.html,Growing Ferns from Spores,1390
/blog/2022/04/building-a-stumpery.html,Building a Stumpery,2570
/blog/2022/10/leaf-mould.html,Making Leaf Mould,980
/blog/2023/01/peat-free.html,Why We Went Peat Free,610
/blog/2020/04/closed-for-now.html,We Are Closed for Now,44
/blog/2023/06/chelsea-2023.html,Our Chelsea Diary 2023,290
/blog/index.html,Blog,1050
/advice.php?id=4,How to Divide Hostas,1830
/advice.php?id=7,Watering Guide,760
/advice.php?id=9,Which Fern Goes Where?,1270
/advice.php?id=12,Pests & Diseases,340
/events/spring-open-day,Spring Open Day,450
/events/fern-weekend,Fern Weekend,380
/events/snowdrop-walk,Snowdrop Walk,270
/events/autumn-plant-fair,Autumn Plant Fair,190
/events/wreath-making,Wreath Making,820
/vouchers.html,Gift Vouchers,1120
/downloads/price-list-2021.pdf,Price List 2021,130
