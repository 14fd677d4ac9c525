// How the user's visitor tells the package about the handles in a value.
part of arenas

// What a handle means to the value that holds it. The text is the label for a socket.
pub type Role = owned | shared | external(Text) | optional(Text)

// A type that's Shown needs this line too, for formats to write it by its parts.
pub Role is Json, Bytes

pub Role is Shown {
  fn text(self) -> Text {
    match self {
      :owned => "owned"
      :shared => "shared"
      :external(label) => "external(\"{label}\")"
      :optional(label) => "optional(\"{label}\")"
    }
  }
}

// A handle that one value holds to another.
pub data Reference { holder: Handle, role: Role, target: Handle }

pub Reference is Json, Bytes

pub Reference is Shown {
  fn text(self) -> Text { "{@role} reference from {@holder} to {@target}" }
}

internal data Link { role: Role, target: Handle }

// A visitor is given a value and one of these, and passes it each of the value's handles, once. The
// same visitor serves to read handles and to replace them. It's unique because the handles that
// were passed to a copy would go unseen.
pub unique type Links {
  internal readonly job: Job,
  // The links that have been collected, or in a trial, those that had no stand-in.
  internal readonly noted: List<Link>,
}

internal type Job =
  | collect(LinkFilter)
  | rewire(Frozen<Wiring>)
  | repair(Frozen<Repairs>, Handle)  // The handle is that of the value being visited.
  | try_out(Frozen<StandIns>)

// Which of a value's links are wanted: all, or just those that it can't do without.
internal type LinkFilter = all | undroppable

// What a visitor made of a value, and the links that were noted as it went.
type Visited<T: Owned> { value: T, noted: List<Link> }

// The target is a part of this value. It's lifted, cut and planted along with it.
pub fn Links.owned(edit self, edit handle: Handle) { @pass(:owned, edit handle) }

// The target is lifted along with this value, but a cut leaves it behind. It's planted only if the
// destination has no value with its key. A planting that keeps sharing also reuses the very target.
pub fn Links.shared(edit self, edit handle: Handle) { @pass(:shared, edit handle) }

// The target isn't lifted for this value's sake. Unless it's in the piece anyway, the handle
// becomes a socket that has to be connected.
pub fn Links.external(edit self, edit handle: Handle, label: Str) {
  @pass(:external(label), edit handle)
}

// Like `external`, but the socket may be left unconnected, and the planted handle is then none.
// It's always droppable.
pub fn Links.optional(edit self, edit handle: Handle?, label: Str) {
  target = handle else return
  handle = @pass_droppable(:optional(label), target)
}

// Like `owned`, but the value can do without the target, so a mend may set the handle to none.
pub fn Links.droppable_owned(edit self, edit handle: Handle?) {
  target = handle else return
  handle = @pass_droppable(:owned, target)
}

// Like `shared`, but a mend may set the handle to none.
pub fn Links.droppable_shared(edit self, edit handle: Handle?) {
  target = handle else return
  handle = @pass_droppable(:shared, target)
}

// Like `owned` for each entry, but a mend may take entries out of the list.
pub fn Links.droppable_owned_list(edit self, edit handles: List<Handle>) {
  @pass_list(:owned, edit handles)
}

// Like `shared` for each entry, but a mend may take entries out of the list.
pub fn Links.droppable_shared_list(edit self, edit handles: List<Handle>) {
  @pass_list(:shared, edit handles)
}

// Like `external` for each entry, but a mend may take entries out of the list. Their sockets still
// have to be connected.
pub fn Links.droppable_external_list(edit self, edit handles: List<Handle>, label: Str) {
  @pass_list(:external(label), edit handles)
}

fn Links.pass(edit self, take role: Role, edit handle: Handle) {
  if @meet(Link { role, target: handle }, is_droppable: false) is some(new) { handle = new }
}

fn Links.pass_droppable(edit self, take role: Role, target: Handle) -> Handle? {
  @meet(Link { role, target }, is_droppable: true)
}

fn Links.pass_list(edit self, role: Role, edit handles: List<Handle>) {
  claim @has_met(old self, links_with(role, old handles), is_droppable: true)
  claim handles == (old handles).filter_map(target => (old @job).end_for(Link { role, target }))

  var kept = 0
  for at in 0..handles.size {
    invariant 0 <= kept <= at
      and handles.size == old handles.size
      and handles[at..] == (old handles)[at..]
    invariant @has_met(old self, links_with(role, (old handles)[..at]), is_droppable: true)

    // The handles that stay are packed at the front, each at its new end.
    invariant handles[..kept]
      == (old handles)[..at].filter_map(target => (old @job).end_for(Link { role, target }))

    handles[kept] = @pass_droppable(role, handles[at]) else continue
    kept += 1
  }

  handles.truncate(kept)
}

// Returns what the link's handle becomes, which may be itself, or none if it's dropped.
fn Links.meet(edit self, take link: Link, is_droppable: Bool) -> Handle? {
  target = link.target
  match @job {
    :collect(filter) => {
      if filter is :all or not is_droppable { @noted.push(link) }
      target
    }
    :rewire(wiring) => match wiring.route(link) {
      :to(new) => new
      :unconnected => none
      :unknown => target
    }
    :repair(repairs, holder) => repairs.new_end(holder, link)
    :try_out(stand_ins) => stand_ins.by_link.get(link) else {
      @noted.push(link)
      return target
    }
  }
}

// Returns the label of the socket that this link needs if its target is outside the piece. A link
// that brings its target along has none.
fn Link.label(self) -> Str? {
  match @role {
    :owned | :shared => none
    :external(label) | :optional(label) => label
  }
}

// Returns where a search goes by this link, or none if it doesn't follow it.
fn Link.target_if(self, is_followed: Bool) -> Handle? {
  if is_followed { @target } else { none }
}

fn Link.held_by(self, holder: Handle) -> Reference {
  Reference { holder, role: @role, target: @target }
}

internal fn links_of<T: Owned + Copy>(
  value: T,
  visit: pure fn(edit T, edit Links),
  filter: LinkFilter = :all,
) -> List<Link> {
  run_visitor(value, :collect(filter), visit).noted
}

// The visitor is given a copy, so that it can't change a value that's only being read or that's
// then refused.
fn run_visitor<T: Owned + Copy>(
  value: T,
  take job: Job,
  visit: pure fn(edit T, edit Links),
) -> Visited<T> {
  var changed = copy value, links = Links { job, noted: [] }
  visit(edit changed, edit links)
  Visited { value: changed, noted: take links.noted }
}

spec fn Reference.link(self) -> Link { Link { role: @role, target: @target } }

// Whether these Links have been passed these links since they were as before.
internal spec fn Links.has_met(self, before: Links, met: [Link], is_droppable: Bool) -> Bool {
  identical(@job, before.job)
    and if before.job is :collect(filter) {
      @noted
        == if filter is :undroppable and is_droppable {
          before.noted[..]
        } else {
          before.noted + met
        }
    }
}

// What a job makes of a droppable handle.
internal spec fn Job.end_for(self, link: Link) -> Handle? {
  match self {
    :collect(_) => link.target
    :rewire(wiring) => match wiring.route(link) {
      :to(new) => new
      :unconnected => none
      :unknown => link.target
    }
    :repair(repairs, holder) => repairs.new_end(holder, link)
    :try_out(stand_ins) => stand_ins.by_link.get(link) else some(link.target)
  }
}

internal spec fn links_with(role: Role, targets: [Handle]) -> [Link] {
  targets.map(target => Link { role, target })
}
