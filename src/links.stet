// How the user's visitor tells the package about the handles in a value.
part of arenas

// What a handle means to the value that holds it. The text is the label for a socket.
pub type Role = owned | shared | external(Text) | optional(Text)

// A type that's Shown needs this line too, for formats to write it by its parts.
pub Role is Json, Bytes

pub Role is Shown {
  fn text(self) -> Text {
    match self {
      :owned => "owned"
      :shared => "shared"
      :external(label) => "external(\"{label}\")"
      :optional(label) => "optional(\"{label}\")"
    }
  }
}

// A handle that one value holds to another.
pub data Reference { holder: Handle, role: Role, target: Handle }

pub Reference is Json, Bytes

pub Reference is Shown {
  fn text(self) -> Text { "{@role} reference from {@holder} to {@target}" }
}

internal data Link { role: Role, target: Handle }

// A visitor is given a value and one of these, and passes it each of the value's handles, once. The
// same visitor serves to read handles and to replace them. It's unique because the handles that
// were passed to a copy would go unseen.
pub unique type Links { internal readonly job: Job }

internal type Job =
  | collect(List<Link>)
  | collect_undroppable(List<Link>)
  | rewire(Frozen<Wiring>)
  | repair(Frozen<Repairs>, Handle)  // The handle is that of the value being visited.
  | try_out(StandIns)

// The target is a part of this value. It's lifted, cut and planted along with it.
pub fn Links.owned(edit self, edit handle: Handle) { @pass(:owned, edit handle) }

// The target is lifted along with this value, but a cut leaves it behind. It's planted only if the
// destination has no value with its key. A planting that keeps sharing also reuses the very target.
pub fn Links.shared(edit self, edit handle: Handle) { @pass(:shared, edit handle) }

// The target isn't lifted for this value's sake. Unless it's in the piece anyway, the handle
// becomes a socket that has to be connected.
pub fn Links.external(edit self, edit handle: Handle, label: Str) {
  @pass(:external(label), edit handle)
}

// Like `external`, but the socket may be left unconnected, and the planted handle is then none.
// It's always droppable.
pub fn Links.optional(edit self, edit handle: Handle?, label: Str) {
  target = handle else return
  handle = @pass_droppable(:optional(label), target)
}

// Like `owned`, but the value can do without the target, so a mend may set the handle to none.
pub fn Links.droppable_owned(edit self, edit handle: Handle?) {
  target = handle else return
  handle = @pass_droppable(:owned, target)
}

// Like `shared`, but a mend may set the handle to none.
pub fn Links.droppable_shared(edit self, edit handle: Handle?) {
  target = handle else return
  handle = @pass_droppable(:shared, target)
}

// Like `owned` for each entry, but a mend may take entries out of the list.
pub fn Links.droppable_owned_list(edit self, edit handles: List<Handle>) {
  @pass_list(:owned, edit handles)
}

// Like `shared` for each entry, but a mend may take entries out of the list.
pub fn Links.droppable_shared_list(edit self, edit handles: List<Handle>) {
  @pass_list(:shared, edit handles)
}

// Like `external` for each entry, but a mend may take entries out of the list. Their sockets still
// have to be connected.
pub fn Links.droppable_external_list(edit self, edit handles: List<Handle>, label: Str) {
  @pass_list(:external(label), edit handles)
}

fn Links.pass(edit self, take role: Role, edit handle: Handle) {
  if @meet(Link { role, target: handle }, is_droppable: false) is some(new) { handle = new }
}

fn Links.pass_droppable(edit self, take role: Role, target: Handle) -> Handle? {
  @meet(Link { role, target }, is_droppable: true)
}

fn Links.pass_list(edit self, role: Role, edit handles: List<Handle>) {
  claim @has_met(old @job, links_with(role, old handles), is_droppable: true)
  claim if old @job is not :try_out(_) {
    handles == (old handles).filter_map(target => (old @job).end_for(Link { role, target }))
  }

  var kept = 0
  for at in 0..handles.size {
    invariant 0 <= kept <= at
      and handles.size == old handles.size
      and handles[at..] == (old handles)[at..]
    invariant @has_met(old @job, links_with(role, (old handles)[..at]), is_droppable: true)
    invariant if old @job is not :try_out(_) {
      handles[..kept]
        == (old handles)[..at].filter_map(target => (old @job).end_for(Link { role, target }))
    }

    handles[kept] = @pass_droppable(role, handles[at]) else continue
    kept += 1
  }

  handles.truncate(kept)
}

// Returns what the link's handle becomes, which may be itself, or none if it's dropped.
fn Links.meet(edit self, take link: Link, is_droppable: Bool) -> Handle? {
  target = link.target
  match edit @job {
    :collect(found) => {
      found.push(link)
      target
    }
    :collect_undroppable(found) => {
      if not is_droppable { found.push(link) }
      target
    }
    :rewire(wiring) => match wiring.route(link) {
      :to(new) => new
      :unconnected => none
      :unknown => target
    }
    :repair(repairs, holder) => repairs.new_end(holder, link)
    :try_out(stand_ins) => stand_ins.by_link.get(link) else {
      stand_ins.unknown = link
      return target
    }
  }
}

// Returns the label of the socket that this link needs if its target is outside the piece. A link
// that brings its target along has none.
fn Link.label(self) -> Str? {
  match @role {
    :owned | :shared => none
    :external(label) | :optional(label) => label
  }
}

fn Link.held_by(self, holder: Handle) -> Reference {
  Reference { holder, role: @role, target: @target }
}

// The visitor is given a copy, so that it can't change a value that's only being read.
internal fn links_of<T: Owned + Copy>(value: T, visit: pure fn(edit T, edit Links)) -> List<Link> {
  var scratch = copy value, links = Links { job: :collect([]) }
  visit(edit scratch, edit links)
  :collect(found) = take links.job else panic("a visitor can't get another Links to swap in")
  found
}

// Returns the links that a value can't do without.
internal fn undroppable_links_of<T: Owned + Copy>(
  value: T,
  visit: pure fn(edit T, edit Links),
) -> List<Link> {
  var scratch = copy value, links = Links { job: :collect_undroppable([]) }
  visit(edit scratch, edit links)
  :collect_undroppable(found) = take links.job else panic("a visitor can't swap in another Links")
  found
}

// Returns a copy of a value, with its handles replaced as the job says.
fn visited<T: Owned + Copy>(value: T, take job: Job, visit: pure fn(edit T, edit Links)) -> T {
  var changed = copy value, links = Links { job }
  visit(edit changed, edit links)
  changed
}

// Whether these Links had this job, and have since been passed these links.
internal spec fn Links.has_met(self, job: Job, met: [Link], is_droppable: Bool) -> Bool {
  match job {
    :collect(before) => @job is :collect(after) and after == before + met
    :collect_undroppable(before) => @job is :collect_undroppable(after)
      and after == if is_droppable { before[..] } else { before + met }
    :rewire(_) | :repair(_, _) => identical(@job, job)
    :try_out(_) => @job is :try_out(_)
  }
}

// What a job makes of a droppable handle. No claim is about stand-ins, so they're left out.
internal spec fn Job.end_for(self, link: Link) -> Handle? {
  match self {
    :rewire(wiring) => match wiring.route(link) {
      :to(new) => new
      :unconnected => none
      :unknown => link.target
    }
    :repair(repairs, holder) => repairs.new_end(holder, link)
    :collect(_) | :collect_undroppable(_) | :try_out(_) => link.target
  }
}

internal spec fn links_with(role: Role, targets: [Handle]) -> [Link] {
  targets.map(target => Link { role, target })
}
