// Sums a script up by what it needs of each table and column beforehand, and how it leaves them.
// That's all that matters to the scripts around it.
import graph
import ./rehearsal { Action, Column, State, Step }

// A column, or else the table itself, whose state is only ever :present or :no_table.
pub data Item { table_name: Text, column: Text? = none }

// The state that an item is left in, for each that it may begin in. With none, the script fails.
pub data Effect { if_no_table: State?, if_absent: State?, if_present: State?, if_unknown: State? }

pub fn Effect.after(self, state: State) -> State? {
  match state {
    :no_table => @if_no_table
    :absent => @if_absent
    :present => @if_present
    :unknown => @if_unknown
  }
}

pub fn Effect.allows(self, state: State) -> Bool { @after(state) is not none }

fn Effect.of(after: fn(State) -> State?) -> Effect {
  Effect {
    if_no_table: after(:no_table),
    if_absent: after(:absent),
    if_present: after(:present),
    if_unknown: after(:unknown),
  }
}

pub fn Effect.nothing() -> Effect { Effect.of(state => state) }

// An item ends up as the effect leaves what began as `source`. That's the item itself, unless a
// table was renamed.
pub data Change { source: Item, effect: Effect }

pub type Summary = Map<Item, Change>

pub fn change_of(summary: Summary, item: Item) -> Change {
  summary.get(item) else Change { source: item, effect: Effect.nothing() }
}

// The columns to follow in each table.
pub type Followed = Map<Text, Set<Text>>

pub fn is_followed(followed: Followed, item: Item) -> Bool {
  item.column is not some(name)
    or (followed.get(item.table_name) is some(names) and names.has(name))
}

// Picks the columns that some step could fail over, under every name that renames link.
pub fn columns_to_follow(steps: [Step]) -> Followed {
  var ids = Map<Text, Size>(), linked = graph.UnionFind.new(), needed = Set<Column>()
  for step in steps {
    match step.action {
      :rename(from, to) => _ = linked.union(number(edit ids, from), number(edit ids, to))
      :column(column, :use | :add | :drop | :rename_to(_)) => needed.add(column)
      else => {}
    }
  }

  var by_group = Map<Size, Set<Text>>(), followed = Followed()
  for column in needed {
    group = linked.find(number(edit ids, column.table_name))
    by_group.get_or_insert(group, Set()).add(column.name)
  }

  for name, id in ids {
    if by_group.get(linked.find(id)) is some(columns) { followed[name] = columns }
  }

  followed
}

fn number(edit ids: Map<Text, Size>, name: Text) -> Size {
  next = ids.size
  ids.get_or_insert(name, next)
}

// A rename has the two names trade their columns. The new name had none, or else the rename fails.
fn item_before(action: Action, item: Item) -> Item {
  match action {
    _ if item.column is none => item
    :rename(from, to) if to == item.table_name => Item { table_name: from, column: item.column }
    :rename(from, to) if from == item.table_name => Item { table_name: to, column: item.column }
    else => item
  }
}

// Takes the state of `item_before`, and gives none if the action can't run because of that.
fn after_action(action: Action, item: Item, state: State) -> State? {
  match item.column {
    some(name) => column_after(action, Column { table_name: item.table_name, name }, state)
    none => table_after(action, item.table_name, state)
  }
}

fn table_after(action: Action, name: Text, state: State) -> State? {
  match action {
    :create(made, _) if made == name => if state is :no_table { :present } else { none }
    :create_if_missing(made, _) if made == name => if state is :no_table | :present {
      :present
    } else {
      none
    }
    :use(used) | :column(Column { table_name: used, .. }, _) if used == name => if state
        is :present {
      :present
    } else {
      none
    }
    :rename(from, to) if to == name => if state is :no_table and from != to {
      :present
    } else {
      none
    }
    :rename(gone, _) | :drop(gone) if gone == name => if state is :present {
      :no_table
    } else {
      none
    }
    :drop_if_present(gone) if gone == name => if state is :no_table | :present {
      :no_table
    } else {
      none
    }
    else => state
  }
}

fn column_after(action: Action, column: Column, state: State) -> State? {
  name = column.table_name
  match (action, state) {
    (:create(made, columns) | :create_if_missing(made, columns), :no_table)
      if made == name => match columns {
        some(names) => if names.has(column.name) { :present } else { :absent }
        none => :unknown
      }
    (:create(made, _), _) if made == name => none
    (:rename(_, to), _) if to == name => if state is :no_table { none } else { state }
    (:rename(from, _), _) if from == name => if state is :no_table { state } else { none }
    (:drop(gone), :no_table) if gone == name => none
    (:drop(gone) | :drop_if_present(gone), _) if gone == name => :no_table
    (:column(changed, what), _) if changed == column => match (what, state) {
      (_, :unknown) | (:declare, :absent | :present) => state
      (:add, :absent) | (:add_if_missing, :absent | :present) | (:use, :present) => :present
      (:drop | :rename_to(_), :present) | (:drop_if_present, :absent | :present) => :absent
      else => none
    }
    else => state
  }
}

// What the item was before the steps.
pub spec fn source_of(steps: [Step], item: Item) -> Item {
  last = steps.last() else return item
  source_of(steps[..steps.size - 1], item_before(last.action, item))
}

// The item's state after the steps, given its source's. It's none if that stops one of them.
pub spec fn after_steps(steps: [Step], item: Item, state: State) -> State? {
  last = steps.last() else return state
  before = try after_steps(steps[..steps.size - 1], item_before(last.action, item), state)
  after_action(last.action, item, before)
}

pub proof fn steps_follow_on(first: [Step], second: [Step], item: Item, state: State) {
  decreases second.size
  claim after_steps(first + second, item, state)
    == match after_steps(first, source_of(second, item), state) {
      some(between) => after_steps(second, item, between)
      none => none
    }

  if second.last() is some(last) {
    steps_follow_on(first, second[..second.size - 1], item_before(last.action, item), state)
  }
}

spec fn state_of(steps: [Step], count: Int, item: Item) -> State {
  match item.column {
    some(name) => rehearsal.state_after(steps, count, Column { table_name: item.table_name, name })
    none => if rehearsal.exists(steps, count, item.table_name) { :present } else { :no_table }
  }
}

// Taking one item at a time agrees with a rehearsal.
pub proof fn what_works_suits_each_item(steps: [Step], count: Int, item: Item) {
  require rehearsal.works(steps), 0 <= count <= steps.size
  decreases count
  claim after_steps(steps[..count], item, :no_table) == state_of(steps, count, item)

  if count > 0 {
    what_works_suits_each_item(steps, count - 1, item_before(steps[count - 1].action, item))
  }
}

pub spec fn is_change(change: Change, steps: [Step], item: Item) -> Bool {
  change.source == source_of(steps, item) and every state: State {
    change.effect.after(state) == after_steps(steps, item, state)
  }
}

pub spec fn is_summary(summary: Summary, steps: [Step], followed: Followed) -> Bool {
  (every item, change in summary {
    is_followed(followed, item) and is_followed(followed, change.source)
  })
    and every item: Item {
      if is_followed(followed, item) { is_change(change_of(summary, item), steps, item) }
    }
}

// An item that's the source of another isn't its own source too.
pub spec fn is_one_to_one(summary: Summary) -> Bool {
  every item, change in summary {
    change.source == item or change_of(summary, change.source).source != change.source
  }
}

proof fn sources_differ(steps: [Step], one: Item, other: Item) {
  decreases steps.size
  claim one == other or source_of(steps, one) != source_of(steps, other)

  if steps.last() is some(last) {
    sources_differ(
      steps[..steps.size - 1],
      item_before(last.action, one),
      item_before(last.action, other),
    )
  }
}

pub fn summarize(steps: [Step], followed: Followed) -> Summary {
  claim is_summary(result, steps, followed) and is_one_to_one(result)

  var summary = Summary()
  for at, step in steps {
    invariant is_summary(summary, steps[..at], followed)

    add_action(edit summary, step.action, followed)
  }

  prove every item, change in summary {
    change.source == item or source_of(steps, change.source) != change.source
  } by {
    sources_differ(steps, item, change.source)
  }

  summary
}

fn add_action(edit summary: Summary, action: Action, followed: Followed) {
  claim every item, _ in summary { (old summary).has(item) or is_followed(followed, item) }
  claim every item: Item {
    if is_followed(followed, item) {
      is_followed(followed, item_before(action, item))
        and change_of(summary, item) == change_after(old summary, action, item)
    }
  }

  spec before = summary
  items = items_touched(action, followed)
  changes = items.map(item => change_after(summary, action, item))
  for at, change in take changes {
    invariant every item: Item {
      summary.get(item)
        == if items[..at].has(item) {
          some(change_after(before, action, item))
        } else {
          before.get(item)
        }
    }

    summary[items[at]] = change
  }
}

fn change_after(summary: Summary, action: Action, item: Item) -> Change {
  Change { source, effect } = change_of(summary, item_before(action, item))
  Change { source, effect: Effect.of(state => after_action(action, item, try effect.after(state))) }
}

fn items_touched(action: Action, followed: Followed) -> List<Item> {
  claim every item in result {
    is_followed(followed, item) and is_followed(followed, item_before(action, item))
  }

  claim every item: Item {
    if is_followed(followed, item) and not result.has(item) {
      item_before(action, item) == item
        and every state: State { after_action(action, item, state) == state }
    }
  }

  match action {
    :use(name) => [Item { table_name: name }]
    :column(Column { table_name, name }, _) => {
      item = Item { table_name, column: name }
      if is_followed(followed, item) { [Item { table_name }, item] } else { [Item { table_name }] }
    }
    :create(name, _) | :create_if_missing(name, _) | :drop(name) | :drop_if_present(name) =>
      items_of(name, followed)
    :rename(from, to) => {
      if followed.get(from) != followed.get(to) { panic("columns are followed through renames") }
      items_of(from, followed) + items_of(to, followed)
    }
  }
}

fn items_of(table_name: Text, followed: Followed) -> List<Item> {
  claim every item: Item {
    result.has(item) == (item.table_name == table_name and is_followed(followed, item))
  }

  columns = followed.get(table_name) else return [Item { table_name }]
  [Item { table_name }] + columns.map(column => Item { table_name, column })
}
