// Addresses and patterns, drawn in the same way on every screen.
import ../address { Address }
import ../pattern { Pattern }
import ./work

pub view OldPath(address: Address) {
  <span class="address old">{address.readable()}</span>
}

pub view NewPath(address: Address) {
  <span class="address new">{address.readable()}</span>
}

// Highlights each wildcard, such as {name}. An address's own braces are always escaped.
pub view Wildcards(text: Str) {
  for at, piece in text.split_in(ascii_set(`{}`)) key at {
    if at % 2 == 1 { <mark>"\{{piece}}"</mark> } else { {piece} }
  }
}

pub view PatternText(pattern: Pattern) {
  <span class="address pattern">
    <span class="old"><Wildcards text={pattern.from_text()}/></span>
    <span class="new">" → " <Wildcards text={pattern.to_text()}/></span>
  </span>
}

// An address under its page's title, if it's listed and has one.
pub view OldPage(address: Address) {
  <div class="page-cell">
    <div>{work.old_pages.get(address)?.title else ""}</div><OldPath address={address}/>
  </div>
}

pub view NewPage(address: Address) {
  <div class="page-cell">
    <div>{work.new_pages.get(address)?.title else ""}</div><NewPath address={address}/>
  </div>
}

// Names the section that decides a page, if one does.
pub view WithSection(address: Address) {
  if work.plan.section_deciding(address) is some(decided) {
    <div class="with-section muted">"with " <OldPath address={decided.section.path}/></div>
  }
}
