// The page's state: what's saved, what follows from it, and the only ways to change it.
import json { Json }
import storage
import extra/undo { History }
import ../address { Address }
import ../condense { condense }
import ../likeness { Matcher }
import ../listing { Listing, Page }
import ../plan { Choice, Plan }
import ../project { Decisions, Lists, Project }
import ../review { Review, select }
import ../section { Section }
import ../suggest
import ../survey

// Undo brings back the editor's place in the queue along with her decisions.
type Step { decisions: Decisions, cursor: Address? }

var history = History<Step>.new(max_steps: 100)

// Undoing past a change from another tab would erase it.
live saved_lists =
  storage.slot("lists", Lists {}, from_text: read_whole<Lists>, on.outside_change: @history.clear())

live saved_decisions = storage.slot(
  "decisions",
  Decisions {},
  from_text: read_whole<Decisions>,
  on.outside_change: @history.clear(),
)

// An edit of the lists that she hasn't yet used or canceled. Tabs share it, so none has a stale
// copy.
live saved_draft = storage.slot<Lists?>("draft", none, from_text: read_whole<Lists?>)

// Each name is the key of a slot above.
pub table Saved | label: Str {
  lists         | "saved lists"
  decisions     | "saved decisions"
  draft         | "saved draft of the lists"
}

// While there's any of this, nothing is saved.
pub live unreadable = Saved.all.filter(it => match it {
  :lists => @saved_lists.is_unreadable
  :decisions => @saved_decisions.is_unreadable
  :draft => @saved_draft.is_unreadable
})

// The unmatched page that the editor has moved to. Without one, she's at the busiest.
var cursor: Address? = none

pub live lists = @saved_lists.value
pub live has_draft = @saved_draft.value is not none
pub live draft = @saved_draft.value else @lists
pub live old_pages = Listing.read(@lists.old_text).pages
pub live new_pages = Listing.read(@lists.new_text).pages
pub live has_lists = not @old_pages.is_empty() and not @new_pages.is_empty()
pub live matcher = Matcher(@old_pages, @new_pages)

pub live decisions = @saved_decisions.value
pub live plan = Plan(@old_pages, @new_pages, @decisions.choices, @decisions.sections)
live switches = @decisions.switches()
pub live selection = select(@plan, @switches)
pub live rules = condense(@plan, @selection.set)
pub live trusted_patterns = suggest.trusted_patterns(@selection.reviews)
pub live strong_matches = suggest.strong_matches(@plan, @matcher, @trusted_patterns)

pub live unmatched = @plan.unmatched()
pub live backlogs = survey.backlogs(@unmatched)
pub live position = @unmatched.find_where(page => page.address == @cursor) else 0
pub live current: Page? = @unmatched.get(@position)

pub live can_undo = @history.can_undo()
pub live can_redo = @history.can_redo()

pub fn suggestions_for(address: Address) -> List<suggest.Suggestion> {
  suggest.suggestions(@matcher, @trusted_patterns, address)
}

// Unlike `strong_matches`, this answers for a page that a section has decided too.
pub fn strong_partner(address: Address) -> Address? {
  suggest.strong_partner(@plan, @matcher, @trusted_patterns, address)
}

pub fn stored_text(saved: Saved) -> Text? { Storage.get(:local, saved.name) }

// Another tab may have replaced the damage with good work, which mustn't be erased.
pub fn go_on_without(saved: Saved) {
  read_again()
  if @unreadable.has(saved) { _ = Storage.set(:local, saved.name, none) }
  read_again()
}

pub fn set_draft(edited: Lists) { save_draft(edited) }

pub fn drop_draft() { save_draft(none) }

pub fn set_lists(edited: Lists) {
  // This comes first, to make room in the browser's storage.
  drop_draft()
  save_lists(edited)
  @cursor = none
}

pub fn replace_project(opened: Project) {
  set_lists(opened.lists)
  change_decisions(it => it = opened.decisions)
  @history.clear()
}

pub fn go_to(address: Address) { @cursor = address }

// Moves down the queue, or up it, and around its ends.
pub fn move_by(rows: Int) {
  if @unmatched.is_empty() { return }
  @cursor = @unmatched[(@position + rows).floor_mod(@unmatched.size)].address
}

// Decides one page, and goes on to the next below it, so that any that were skipped stay behind.
pub fn decide(address: Address, choice: Choice) {
  @history.record(this_step())
  if address == @current?.address { @cursor = @unmatched.get(@position + 1)?.address }
  change_decisions(it => it.choices[address] = choice)
}

// Takes back a page's own decision, and goes to it, unless that returns it to its section.
pub fn reopen(address: Address) {
  if @plan.choices.has(address) {
    @history.record(this_step())
    change_decisions(it => { _ = it.choices.swap_remove(address) })
  }

  if @plan.status(address) == :unmatched { @cursor = address }
}

pub fn decide_section(section: Section, choice: Choice) {
  @history.record(this_step())
  change_decisions(it => it.sections[section] = choice)
}

pub fn reopen_section(section: Section) {
  @history.record(this_step())
  change_decisions(it => { _ = it.sections.swap_remove(section) })
}

// Confirms each of these pages that has a strong match, as one step.
pub fn confirm_strong(addresses: [Address]) {
  (shown_plan, shown_matcher, patterns) = (@plan, @matcher, @trusted_patterns)
  @history.record(this_step())
  change_decisions(it => {
    suggest.confirm_strong(edit it.choices, addresses, shown_plan, shown_matcher, patterns)
  })
}

pub fn allow_pattern(review: Review, is_allowed: Bool) {
  @history.record(this_step())
  change_decisions(it => it.set_switch(review.id, review.pattern, is_allowed))
}

pub fn undo() {
  var step = this_step()
  if @history.undo(edit step) { restore(step) }
}

pub fn redo() {
  var step = this_step()
  if @history.redo(edit step) { restore(step) }
}

fn this_step() -> Step { Step { decisions: @decisions, cursor: @cursor } }

fn restore(step: Step) {
  change_decisions(it => it = step.decisions)
  @cursor = step.cursor
}

fn save_lists(edited: Lists) {
  if may_save() { @saved_lists.set(edited) }
}

fn save_draft(edited: Lists?) {
  if may_save() { @saved_draft.set(edited) }
}

fn change_decisions(change: pure fn(edit Decisions)) {
  if may_save() { @saved_decisions.change(change) }
}

// It looks again first, since a tab that was frozen hasn't heard what others have stored.
fn may_save() -> Bool {
  read_again()
  @unreadable.is_empty()
}

fn read_again() {
  @saved_lists.read_again()
  @saved_decisions.read_again()
  @saved_draft.read_again()
}

// A slot's own reader skips a field whose name is damaged, and with it all that the field holds.
fn read_whole<T: Json + Owned>(text: Str) -> T? {
  json.decode_strict<T>(text) catch _ { none }
}
