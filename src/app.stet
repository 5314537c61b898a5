// The state of the interface, and what the analyst can do to it. This module knows nothing about
// the screen.
import ./draft { Draft }
import ./explain { Explanation }
import ./growth
import ./layout
import ./mapping
import ./moves { Move, Nesting, Ordering, Renaming }
import ./offers { Kind, Offer }
import ./outline { Row }

// What has the keyboard.
pub type Mode =
  | outline
  | choosing(Kind)  // Among several moves of one kind.
  | naming(Naming)
  | reading(title: Text, lines: Frozen<List<Text>>)
  | confirming_quit

pub type Naming = field | new_group | bundles

pub type App {
  pub readonly draft: Frozen<Draft>,  // It's shared, because each event copies the App.
  pub readonly rows: List<Row> = [],
  pub readonly selected_row: Size = 0,
  pub readonly offers: List<Offer> = [],  // For the selected row.
  pub readonly shown_sample: Size = 0,
  pub shows_original: Bool = false,  // On a screen with no room for both forms of the sample.
  pub mode: Mode = :outline,
  pub choice: Size = 0,
  pub typed_name: Text = "",
  pub notice: Text = "",  // It's shown until the next key.
  undone: List<Move> = [],
  is_sliding: Bool = false,  // The last move is a reorder, and no other key has come since.

  // Each list of moves that this run may have left in the folder: the one that it last read or
  // wrote there, and then that of each write that has failed since.
  pub readonly possibly_saved: List<List<Move>>,
}
  // No forecast is left over from an earlier draft.
  claim offers.are_for(@draft.value, @offers)

pub fn App.new(take start: Draft) -> App {
  var app = App { possibly_saved: [start.moves], draft: Frozen.of(start) }
  app.refresh([])
  app
}

// Brings the rows and the offers up to date with the draft, and selects the field that `names` lead
// to. If it's gone, the selection stays about where it was.
fn App.refresh(edit self, names: [Text]) {
  @rows = outline.rows(@draft.fields, @draft.converted())
  @selected_row =
    @rows.find_where(row => row.names() == names) else min(@selected_row, max(@rows.size - 1, 0))
  @refresh_offers()
}

fn App.refresh_offers(edit self) {
  @offers = if @row() is some(row) { offers.for_row(@draft.value, row) } else { [] }
}

// This is none only if the layout has no fields.
pub fn App.row(self) -> read Row? { @rows.get(@selected_row) }

pub fn App.select_row(edit self, row: Size) {
  if row == @selected_row { return }
  @selected_row = row
  @refresh_offers()
}

pub fn App.offers_of(self, kind: Kind) -> List<Offer> {
  @offers.filter(offer => offer.kind == kind)
}

// Makes the selected field's move of this kind, or asks which if there are several. A bundle needs
// a name first.
pub fn App.request(edit self, kind: Kind) {
  match @offers_of(kind) {
    [] => @notice = kind.when_impossible
    [_] if kind is :bundle => @ask_name(:bundles)
    [only] => @accept(only)
    else => (@mode, @choice) = (:choosing(kind), 0)
  }
}

pub fn App.accept(edit self, offer: Offer) {
  match offer.forecast {
    :tried(harmed) => @make_and_warn(offer.move, harmed)
    :too_large_to_try => @make_and_warn(offer.move, @draft.harmed_by(offer.move))
    :too_large_to_make => @refuse_as_too_large()
  }
}

// Makes the move, and turns to a sample that it harms. `harmed_alone` goes by this move alone, so
// it may have samples that come back exactly from all of the moves together.
fn App.make_and_warn(edit self, move: Move, harmed_alone: [Size]) {
  @make(move)
  harmed = harmed_alone.filter(at => @draft.outcomes[at] is not :exact(_))
  first = harmed.first() else return
  if not harmed.has(@shown_sample) { @shown_sample = first }
  @notice = "That harms {harmed.size.with_noun("sample", "samples")}. Press u to undo it."
}

fn App.refuse_as_too_large(edit self) {
  limit = Int(growth.most_to_make).with_commas()
  @notice = "That move is too large to make: it would add over {limit} values to a sample."
  @mode = :outline
}

pub fn App.ask_name(edit self, naming: Naming) {
  row = @row() else return
  @typed_name = if naming is :field { row.name } else { "" }
  @mode = :naming(naming)
}

// Makes the move that the typed name is for. If the name won't do, the question stays open.
pub fn App.accept_name(edit self, naming: Naming) {
  row = @row() else panic("a name is asked for only when a field is selected")
  match naming {
    :field => @rename(row)
    :new_group => @nest(row)
    :bundles => @bundle()
  }
}

fn App.rename(edit self, row: Row) {
  if @typed_name == row.name {
    @mode = :outline
    return
  }

  name = @check_name(row.within) else return
  @make(Move { within: row.within, change: :rename(Renaming { from: row.name, to: name }) })
}

fn App.nest(edit self, row: Row) {
  name = @check_name(row.within) else return
  @make(Move { within: row.within, change: :nest(Nesting { field: row.name, group: name }) })
}

// The list of bundles goes where the move is made, which is beside the field's list.
fn App.bundle(edit self) {
  offer = @offers_of(:bundle)[0]
  name = @check_name(offer.move.within) else return
  @accept(offer.with_list_name(name))
}

// Returns the typed name if a new field can have it in the group that `within` leads to. Otherwise
// the notice says why not.
fn App.check_name(edit self, within: [Text]) -> Text? {
  name = Text(@typed_name.trim())
  if name.is_empty() {
    @notice = "The name can't be blank."
    return none
  }

  if layout.position(layout.fields_within(@draft.fields, within), name) is not none {
    @notice = "There's already a field called {layout.spelled(name)}."
    return none
  }

  name
}

// Moves the selected field one place up or down in its group. Several steps in a row are one move.
pub fn App.reorder(edit self, step: Int) {
  row = @row() else return
  beside = layout.fields_within(@draft.fields, row.within)
  to = (layout.position(beside, row.name) else panic("a row comes from the layout")) + step
  if not 0 <= to < beside.size { return }

  others = beside.map(field => field.name).filter(name => name != row.name)
  move = Move {
    within: row.within,
    change: :reorder(Ordering { field: row.name, before: others.get(to) }),
  }

  var earlier = @draft.moves
  if @is_sliding
      and earlier.last() is some(last)
      and last.change is :reorder(_)
      and last.destination() == row.names() {
    _ = earlier.pop()
  }

  @set_moves(earlier + [move], move.destination())
  @undone.clear()
  @is_sliding = true
}

// The next step up or down is a move of its own.
pub fn App.end_slide(edit self) { @is_sliding = false }

fn App.make(edit self, move: Move) {
  @set_moves(@draft.moves + [move], move.destination())
  @undone.clear()
  @mode = :outline
}

fn App.set_moves(edit self, take new_moves: List<Move>, selection: [Text]) {
  next = @draft.with_moves(new_moves) catch e {
    panic("a move was made for this layout, but {e.reason}")
  }

  (@draft, @offers) = (Frozen.of(next), [])
  @refresh(selection)
}

pub fn App.undo(edit self) {
  var earlier = @draft.moves
  move = earlier.pop() else {
    @notice = "There's nothing to undo."
    return
  }

  @set_moves(earlier, move.source())
  @notice = "Undone: {move.describe()}"
  @undone.push(move)
}

pub fn App.redo(edit self) {
  move = @undone.pop() else {
    @notice = "There's nothing to redo."
    return
  }

  @set_moves(@draft.moves + [move], move.destination())
  @notice = "Redone: {move.describe()}"
}

// Steps through the samples, and goes around at either end.
pub fn App.step_sample(edit self, step: Int) {
  @shown_sample = (@shown_sample + step).floor_mod(@draft.samples.size)
}

pub fn App.show_next_harmed(edit self) {
  count = @draft.samples.size
  for step in 1..=count {
    if @draft.outcomes[(@shown_sample + step) % count] is not :exact(_) {
      return @step_sample(step)
    }
  }

  @notice = "Every sample converts back exactly."
}

// Says what happened to the shown sample.
pub fn App.account(self) -> Explanation {
  explain.account(@draft.samples[@shown_sample], @draft.outcomes[@shown_sample])
}

pub fn App.show_mapping(edit self) {
  @mode = :reading("Field mapping", Frozen.of(mapping.of(@draft.value).report()))
}

pub fn App.has_unwritten_moves(self) -> Bool { @possibly_saved != [@draft.moves] }

pub fn App.mark_written(edit self) { @possibly_saved = [@draft.moves] }

// A write that fails may have removed or replaced any of the folder's files.
pub fn App.mark_write_failed(edit self) { @possibly_saved.push(@draft.moves) }
