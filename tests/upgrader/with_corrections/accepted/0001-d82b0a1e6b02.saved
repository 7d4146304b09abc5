// `stet accept` wrote this. Don't edit it (stet doc SCHEMAS).
stet 55
program src/main.stet

type ./src/main.Archive in bytes by std/format.Coded<std/bytes.Format<std/bytes.Anywhere>>
  sum -	77986cd583ef87d0b89bf62014581b5b read
  step 1 158b2ceb	-	30ffa541a7cd7134	new

type ./src/main.Archive in json by std/format.Coded<std/jsonwalk.Format>
  sum -	77986cd583ef87d0b89bf62014581b5b read
  step 1 158b2ceb	-	30ffa541a7cd7134	new

copy from_deps/local_pathtime/events.stet	import
  import bytes { Bytes }
  import json { Json }
  import ./path_text
  import ./tree { Id, Place, Tree, root }

copy from_deps/local_pathtime/events.stet	Event
  pub data Event {
    at: Moment,
    item: Id,
    effect: Effect,
    item_path: Text? = none,
    parent_path: Text? = none,
  }

copy from_deps/local_pathtime/events.stet	Event is Json, Bytes
  pub Event is Json, Bytes { is_saved = true }

copy from_deps/local_pathtime/events.stet	Effect
  pub type Effect = created(Place) | renamed(Text) | moved(Id) | removed | retired

copy from_deps/local_pathtime/events.stet	new_parent
  pub fn new_parent(event: Event) -> Id? {
    match event.effect {
      :created(place) => place.parent
      :moved(parent) => parent
      :renamed(_) | :removed | :retired => none
    }
  }

copy from_deps/local_pathtime/events.stet	Reason
  pub table Reason | message: Str {
    no_such_item   | "the item doesn't exist at that time"
    no_such_parent | "the parent doesn't exist at that time"
    name_taken     | "another item has that path at that time"
    bad_name       | "a name can't be empty or contain a slash"
    inside_itself  | "an item can't be moved inside itself"
    is_root        | "the root can't be changed"
    bad_id         | "the ids of created items have to run from 1, with none skipped or repeated"
    path_reused    | "a path that was given for that change would name another item"
    no_such_change | "the history has no such change, or an earlier step has named it"
  }

copy from_deps/local_pathtime/events.stet	Step
  pub data Step { event: Event, before: Place? }

copy from_deps/local_pathtime/events.stet	apply
  pub fn apply(edit tree: Tree, event: Event, past: ProofOnly<List<Event>>) -> Step fails Reason {
    if event.item == root { fail :is_root }
    target = place_after(tree, event)
    if target is some(place) { check_place(tree, event.item, place, event.at) }
    step = Step { event, before: tree.place(event.item, event.at) }

    // allow(slow-guard): the loops in its checks are binary searches.
    tree.put(event.item, event.at, target)
    step
  }

copy from_deps/local_pathtime/events.stet	place_after
  fn place_after(tree: Tree, event: Event) -> Place? fails Reason {
    match event.effect {
      :created(place) => place
      :renamed(name) => Place { ..place_before(tree, event), name }
      :moved(parent) => Place { ..place_before(tree, event), parent }
      :removed => {
        _ = place_before(tree, event)
        none
      }
      :retired => fail :no_such_item
    }
  }

copy from_deps/local_pathtime/events.stet	place_before
  fn place_before(tree: Tree, event: Event) -> Place fails Reason {
    if not tree.is_within(event.item, root, event.at) { fail :no_such_item }
    tree.place(event.item, event.at) else panic("an item below the root has a place")
  }

copy from_deps/local_pathtime/events.stet	check_place
  fn check_place(tree: Tree, item: Id, place: Place, at: Moment) fails Reason {
    if not path_text.is_name(place.name) { fail :bad_name }
    if not tree.is_within(place.parent, root, at) { fail :no_such_parent }
    if tree.is_within(place.parent, item, at) { fail :inside_itself }
    if tree.child(place.parent, place.name, at) is some(holder) and holder != item {
      fail :name_taken
    }
  }

copy from_deps/local_pathtime/journal.stet	import
  import ./events { Event, Reason, Step }
  import ./tree { Tree }

copy from_deps/local_pathtime/journal.stet	Journal
  pub type Journal { pub readonly tree: Tree, pub readonly log: List<Step> }

copy from_deps/local_pathtime/journal.stet	Journal is Equal
  Journal is Equal

copy from_deps/local_pathtime/journal.stet	Journal.new
  pub fn Journal.new() -> Journal { Journal { tree: Tree.new(), log: [] } }

copy from_deps/local_pathtime/journal.stet	events_of
  pub spec fn events_of(log: [Step]) -> [Event] { log.map(step => step.event) }

copy from_deps/local_pathtime/journal.stet	Journal.events
  pub fn Journal.events(self) -> List<Event> { @log.map(step => step.event) }

copy from_deps/local_pathtime/journal.stet	Journal.append
  pub fn Journal.append(edit self, event: Event) fails Reason {
    @log.push(events.apply(edit @tree, event, proof_only(events_of(@log))))
  }

copy from_deps/local_pathtime/path_text.stet	is_name
  pub fn is_name(text: Str) -> Bool { not text.is_empty() and not text.has('/') }

copy from_deps/local_pathtime/path_text.stet	parse
  pub fn parse(path: Str) -> List<Text> {
    var names = List<Text>()
    for name in path.split('/') {
      if not name.is_empty() { names.push(name) }
    }

    names
  }

copy from_deps/local_pathtime/path_text.stet	format
  pub fn format(names: [Text]) -> Text { "/" + names.join("/") }

copy from_deps/local_pathtime/pathtime.stet	import
  import bytes { Bytes }
  import json { Json }
  import ./events
  import ./journal { Journal }
  import ./path_text
  import ./tree

copy from_deps/local_pathtime/pathtime.stet	restore
  fn restore(edit journal: Journal, saved: Event) fails Reason {
    check_paths(journal, saved)
    journal.append(with_paths(journal, saved))
  }

copy from_deps/local_pathtime/pathtime.stet	check_paths
  fn check_paths(journal: Journal, event: Event) fails Reason {
    if other_item(journal, event) is not none or other_parent(journal, event) is not none {
      fail :path_reused
    }
  }

copy from_deps/local_pathtime/pathtime.stet	other_item
  fn other_item(journal: Journal, event: Event) -> Id? {
    if event.effect is :created(_) { return none }
    other_holder(journal, event.item_path, event.item, event.at)
  }

copy from_deps/local_pathtime/pathtime.stet	other_parent
  fn other_parent(journal: Journal, event: Event) -> Id? {
    other_holder(journal, event.parent_path, try events.new_parent(event), event.at)
  }

copy from_deps/local_pathtime/pathtime.stet	other_holder
  fn other_holder(journal: Journal, given: Text?, item: Id, at: Moment) -> Id? {
    holder = try look_up(journal, path_text.parse(try given), at)
    if holder == item { none } else { holder }
  }

copy from_deps/local_pathtime/pathtime.stet	with_paths
  fn with_paths(journal: Journal, event: Event) -> Event {
    var filled = copy event
    if event.item_path is none and event.effect is not :created(_) {
      filled.item_path = path_of(journal, event.item, event.at)
    }

    if event.parent_path is none and events.new_parent(event) is some(parent) {
      filled.parent_path = path_of(journal, parent, event.at)
    }

    filled
  }

copy from_deps/local_pathtime/pathtime.stet	path_of
  fn path_of(journal: Journal, item: Id, at: Moment) -> Text? {
    names = try journal.tree.locate(item, at).names
    path_text.format(names)
  }

copy from_deps/local_pathtime/pathtime.stet	look_up
  fn look_up(journal: Journal, names: [Text], at: Moment) -> Id? {
    found = journal.tree.resolve(names, at)

    found
  }

copy from_deps/local_pathtime/pathtime.stet	Id
  pub type Id = tree.Id

copy from_deps/local_pathtime/pathtime.stet	Event
  pub type Event = events.Event

copy from_deps/local_pathtime/pathtime.stet	Reason
  pub type Reason = events.Reason

copy from_deps/local_pathtime/pathtime.stet	Change
  pub data Change { at: Moment, path: Text, action: Action }

copy from_deps/local_pathtime/pathtime.stet	Action
  pub type Action = create | rename(Text) | move(Text) | remove

copy from_deps/local_pathtime/pathtime.stet	Refusal
  pub data Refusal { subject: Subject, reason: Reason }

copy from_deps/local_pathtime/pathtime.stet	Subject
  pub type Subject = change(Change) | event(Event)

copy from_deps/local_pathtime/pathtime.stet	Refusal is Shown
  Refusal is Shown {
    fn text(self) -> Text {
      match @subject {
        :change(change) => {
          "can't {verb(change.action)} {change.path} at {change.at}: {@reason.message}"
        }
        :event(event) if @reason is :no_such_change => {
          "can't correct the event for item {Int(event.item)} at {event.at}: {@reason.message}"
        }
        :event(event) => {
          "the event recorded for item {Int(event.item)} at {event.at} can't stand: {@reason.message}"
        }
      }
    }
  }

copy from_deps/local_pathtime/pathtime.stet	verb
  table verb(action: Action) -> Str {
    :create    => "create"
    :rename(_) => "rename"
    :move(_)   => "move"
    :remove    => "remove"
  }

copy from_deps/local_pathtime/pathtime.stet	History
  pub type History { journal: Journal, created_count: Size }

copy from_deps/local_pathtime/pathtime.stet	History is Equal
  History is Equal

copy from_deps/local_pathtime/pathtime.stet	History is Json, Bytes
  pub History is Json, Bytes { is_saved = true }

copy from_deps/local_pathtime/pathtime.stet	History is StandIn
  pub History is StandIn {
    fn stand_in(self) -> List<Event> { @events() }

    rejection = "must be events that could have happened"

    fn from_stand_in(take saved: List<Event>) -> History? {
      History.from_events(saved) catch _ { none }
    }
  }

copy from_deps/local_pathtime/pathtime.stet	History.from_events
  pub fn History.from_events(saved: [Event]) -> History fails Refusal {
    retired = saved.filter(event => event.effect is :retired)
    var sorted = saved.filter(event => event.effect is not :retired)
    created_count = sorted.count(event => event.effect is :created(_)) + retired.size
    sorted.sort_by(event => event.at)
    var rebuilt = Journal.new(), used = ids_of(retired, created_count)
    for done, event in sorted {
      if event.effect is :created(_) { use_id(edit used, event, created_count) }
      restore(edit rebuilt, event) catch reason { fail Refusal { subject: :event(event), reason } }
    }

    History { journal: rebuilt, created_count }
  }

copy from_deps/local_pathtime/pathtime.stet	History.events
  pub fn History.events(self) -> List<Event> {
    recorded_events = @journal.events()
    marks = marks_for(recorded_events, @created_count)
    if marks.is_empty() { recorded_events } else { marks + recorded_events }
  }

copy from_deps/local_pathtime/pathtime.stet	marks_for
  fn marks_for(changes: [Event], created_count: Size) -> List<Event> {
    var is_created = List.filled(created_count + 1, false)
    for done, event in changes {
      if event.effect is :created(_) { is_created[Int(event.item)] = true }
    }

    at = min(Moment.epoch(), changes.first()?.at else Moment.epoch())
    var marks = List<Event>()
    for number in 1..created_count + 1 {
      if not is_created[number] { marks.push(Event { at, item: Id(number), effect: :retired }) }
    }

    marks
  }

copy from_deps/local_pathtime/pathtime.stet	ids_of
  fn ids_of(marks: [Event], created_count: Int) -> Set<Id> fails Refusal {
    var used = Set<Id>()
    for done, mark in marks { use_id(edit used, mark, created_count) }

    used
  }

copy from_deps/local_pathtime/pathtime.stet	use_id
  fn use_id(edit used: Set<Id>, event: Event, created_count: Int) fails Refusal {
    if used.has(event.item) or not 1 <= Int(event.item) <= created_count {
      fail Refusal { subject: :event(event), reason: :bad_id }
    }

    used.add(event.item)
  }

copy from_deps/local_pathtime/period.stet	is_before
  pub fn is_before(at: Moment, end: Moment?) -> Bool {
    if end is some(until) { at < until } else { true }
  }

copy from_deps/local_pathtime/period.stet	sooner
  pub fn sooner(a: Moment?, b: Moment?) -> Moment? {
    if a is some(end) and is_before(end, b) { a } else { b }
  }

copy from_deps/local_pathtime/timeline.stet	Entry
  data Entry<V> { at: Moment, value: V? }

copy from_deps/local_pathtime/timeline.stet	Timeline
  pub type Timeline<V: Equal + Copy + Owned> { pub readonly entries: List<Entry<V>> }
    claim every j in 0..@entries.size {
      every i in 0..j { @entries[i].at < @entries[j].at }
    }

copy from_deps/local_pathtime/timeline.stet	Timeline is Equal
  Timeline is Equal

copy from_deps/local_pathtime/timeline.stet	Timeline.new
  pub fn Timeline.new() -> Timeline<V> { Timeline { entries: [] } }

copy from_deps/local_pathtime/timeline.stet	Timeline.get
  pub fn Timeline.get(self, at: Moment) -> read V? {
    entry = try @entries.get(@count_through(at) - 1)
    try entry.value
  }

copy from_deps/local_pathtime/timeline.stet	Timeline.next_change
  pub fn Timeline.next_change(self, at: Moment) -> Moment? { @entries.get(@count_through(at))?.at }

copy from_deps/local_pathtime/timeline.stet	Timeline.set
  pub fn Timeline.set(edit self, from: Moment, take value: V?) {
    @entries.truncate(@entries.partition_point(entry => entry.at < from))
    if @get(from) != value { @entries.push(Entry { at: from, value }) }
  }

copy from_deps/local_pathtime/timeline.stet	Timeline.count_through
  fn Timeline.count_through(self, at: Moment) -> Size {
    @entries.partition_point(entry => entry.at <= at)
  }

copy from_deps/local_pathtime/tree.stet	import
  import ./path_text { is_name }
  import ./period { sooner }
  import ./timeline { Timeline }

copy from_deps/local_pathtime/tree.stet	Id
  pub type Id = distinct Int

copy from_deps/local_pathtime/tree.stet	root
  pub const root: Id = Id(0)

copy from_deps/local_pathtime/tree.stet	Place
  pub data Place { parent: Id, name: Text }

copy from_deps/local_pathtime/tree.stet	Tree
  pub type Tree { places: Map<Id, Timeline<Place>>, children: Map<Id, Map<Text, Timeline<Id>>> }

copy from_deps/local_pathtime/tree.stet	Tree is Equal
  Tree is Equal

copy from_deps/local_pathtime/tree.stet	Tree.new
  pub fn Tree.new() -> Tree { Tree { places: Map(), children: Map() } }

copy from_deps/local_pathtime/tree.stet	Tree.place
  pub fn Tree.place(self, item: Id, at: Moment) -> read Place? { place_in(@places, item, at) }

copy from_deps/local_pathtime/tree.stet	Tree.child
  pub fn Tree.child(self, parent: Id, name: Str, at: Moment) -> Id? {
    child_in(@children, parent, name, at)
  }

copy from_deps/local_pathtime/tree.stet	Tree.resolve
  pub fn Tree.resolve(self, names: [Text], at: Moment) -> Id? {
    var found: Id? = root
    for name in names {
      if found is some(parent) { found = @child(parent, name, at) }
    }

    found
  }

copy from_deps/local_pathtime/tree.stet	Sighting
  pub data Sighting { names: List<Text>?, until: Moment? }

copy from_deps/local_pathtime/tree.stet	Tree.locate
  pub fn Tree.locate(self, item: Id, at: Moment) -> Sighting {
    var current = item, upward = List<Text>(), until: Moment? = none
    while current != root {
      until = sooner(until, @next_move(current, at))
      place = @place(current, at) else return Sighting { names: none, until }
      upward.push(place.name)
      current = place.parent
    }

    Sighting { names: upward.reversed(), until }
  }

copy from_deps/local_pathtime/tree.stet	Tree.is_within
  pub fn Tree.is_within(self, item: Id, ancestor: Id, at: Moment) -> Bool {
    var current = item
    while current != ancestor { current = (@place(current, at) else return false).parent }

    true
  }

copy from_deps/local_pathtime/tree.stet	Tree.put
  pub fn Tree.put(edit self, item: Id, from: Moment, target: Place?) {
    require if target is some(place) { is_name(place.name) }
    require item != root and @next_move(item, from) is none
    require if target is some(place) { target == @place(item, from) or @stays_vacant(place, from) }

    if @place(item, from) is some(place) { set_child(edit @children, place, from, none) }
    if target is some(place) { set_child(edit @children, place, from, item) }
    set_place(edit @places, item, from, target)
  }

copy from_deps/local_pathtime/tree.stet	Tree.next_move
  fn Tree.next_move(self, item: Id, at: Moment) -> Moment? { (try @places.get(item)).next_change(at) }

copy from_deps/local_pathtime/tree.stet	Tree.stays_vacant
  fn Tree.stays_vacant(self, place: Place, from: Moment) -> Bool {
    names = @children.get(place.parent) else return true
    holders = names.get(place.name) else return true
    holders.get(from) is none and holders.next_change(from) is none
  }

copy from_deps/local_pathtime/tree.stet	place_in
  fn place_in(places: Map<Id, Timeline<Place>>, item: Id, at: Moment) -> read Place? {
    (try places.get(item)).get(at)
  }

copy from_deps/local_pathtime/tree.stet	child_in
  fn child_in(children: Map<Id, Map<Text, Timeline<Id>>>, parent: Id, name: Str, at: Moment) -> Id? {
    (try (try children.get(parent)).get(name)).get(at)
  }

copy from_deps/local_pathtime/tree.stet	set_place
  fn set_place(edit places: Map<Id, Timeline<Place>>, item: Id, from: Moment, target: Place?) {
    edit timeline = places.get_or_insert(item, Timeline.new())
    timeline.set(from, target)
    if timeline.entries.is_empty() { _ = places.swap_remove(item) }
  }

copy from_deps/local_pathtime/tree.stet	set_child
  fn set_child(
    edit children: Map<Id, Map<Text, Timeline<Id>>>,
    place: Place,
    from: Moment,
    holder: Id?,
  ) {
    edit names = children.get_or_insert(place.parent, Map())
    edit timeline = names.get_or_insert(place.name, Timeline.new())
    timeline.set(from, holder)
    if timeline.entries.is_empty() { _ = names.swap_remove(place.name) }
    if names.is_empty() { _ = children.swap_remove(place.parent) }
  }

copy src/main.stet	import
  import bytes { Bytes }
  import json { Json }
  import ../from_deps/local_pathtime/pathtime { History }

copy src/main.stet	Archive
  data Archive { history: History }

copy src/main.stet	Archive is Json, Bytes
  Archive is Json, Bytes { is_saved = true }
