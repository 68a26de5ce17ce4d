// The page's state: what's saved, what follows from it, and the only ways to change it.
import storage
import ../listing { Listing }
import ../plan { Plan }
import ../project { Lists }

live saved_lists = storage.slot("lists", Lists {})

pub live lists = @saved_lists.value
pub live old_pages = Listing.read(@lists.old_text).pages
pub live new_pages = Listing.read(@lists.new_text).pages
pub live has_lists = not @old_pages.is_empty() and not @new_pages.is_empty()

pub live plan = Plan(@old_pages, @new_pages, Map())

pub fn set_lists(edited: Lists) { @saved_lists.set(edited) }
