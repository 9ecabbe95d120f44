// Two managers invite people, and are disabled, demoted and restored, in a drawn order. Just the
// invitations that a plain model still has open may be listed, and only their newest links may
// work.
import server/scenarios { anonymous, kill, start }
import ./account { signed_in }
import ./main { play }
import ./people { accept, id_of, invitation_from, invited }
import ./reset
import ./roles { Role }

// There are few people, so that actions often meet.
type Host = mo | max
type Guest = cy | di

// The first manager takes every action but `invite` and `accept`.
type Action =
  | invite(Host, Guest, Role)
  | accept(Guest)
  | delete(Guest)
  | disable_guest(Guest)
  | set_role(Host, Role)
  | set_disabled(Host, Bool)
  | crash

type Actions = List<Action> where it.size <= 8

// `link` is none once it can't be used, though the invitation is still listed.
data Invitation { sender: Host, link: Text? }

// `links` has every link that has been mailed.
type Office {
  open: Map<Guest, Invitation> = Map(),
  joined: Set<Guest> = Set(),
  demoted: Set<Host> = Set(),
  disabled: Set<Host> = Set(),
  links: List<Text> = [],
}

fn Office.is_manager(self, host: Host) -> Bool {
  not @demoted.has(host) and not @disabled.has(host)
}

fn Office.act(edit self, action: Action) {
  first = signed_in("manager")
  match action {
    :invite(sender, guest, role) => {
      is_disabled = @open.get(guest) is some(earlier) and earlier.link is none
      if not @is_manager(sender) or @joined.has(guest) or is_disabled { return }
      link = invitation_from(signed_in(sender.name), guest.name, role)
      @links.push(link)
      @open[guest] = Invitation { sender, link }
    }
    :accept(guest) => if @open.get(guest)?.link is some(link) {
      accept(link)
      _ = @open.swap_remove(guest)
      _ = @joined.add(guest)
    }
    :delete(guest) => if @open.swap_remove(guest) is not none {
      first.send(Server.people.withdraw(id_of(first, guest.name)))
    }
    :disable_guest(guest) => if edit @open.get(guest) is some(invitation) {
      first.send(Server.people.set_disabled(id_of(first, guest.name), true))
      invitation.link = none
    }
    :set_role(host, role) => {
      first.send(Server.people.set_role(id_of(first, host.name), role))
      _ = if role is :manager { @demoted.swap_remove(host) } else { @demoted.add(host) }
    }
    :set_disabled(host, is_disabled) => {
      first.send(Server.people.set_disabled(id_of(first, host.name), is_disabled))
      _ = if is_disabled { @disabled.add(host) } else { @disabled.swap_remove(host) }
    }
    :crash => {
      kill()
      start([])
    }
  }

  managers = Host.all.filter(host => @is_manager(host))
  @open.retain((_, invitation) => managers.has(invitation.sender))
}

fn Office.compare_people(self) {
  everyone = signed_in("manager").send(Server.people.list())
  for guest in Guest.all {
    listed = everyone.first_where(person => person.name == guest.name)
    expect (listed?.is_invited == true) == @open.has(guest)
    expect (listed?.is_invited == false) == @joined.has(guest)
  }
}

fn work_through(actions: [Action]) {
  var office = Office {}
  for host in Host.all { _ = invited(host.name, :manager) }

  // With two invitations open to begin with, even a short day can end one.
  morning: List<Action> = [:invite(:mo, :cy, :manager), :invite(:max, :di, :quality)]
  for action in morning + actions {
    office.act(action)
    office.compare_people()
  }

  for link in office.links {
    reply = anonymous().post_call(Server.reset.set_password(link, "a-password"))
    expect (reply.status() == 200) == office.open.any((_, invitation) => invitation.link == link)
  }
}

test "an invitation is open just while its last sender has stayed a manager" (actions: Actions)
    with scenarios {
  set_time_limit(2m)
  play(() => work_through(actions))
}

test "an invitation goes by who sent it last, and ends even if its guest is disabled"
    with scenarios {
  ousting = each(Action.set_disabled(:mo, true), :set_role(:mo, :quality))
  earlier = each(
    Action.invite(:max, :cy, :viewer),
    :invite(:mo, :di, :manager),
    :accept(:cy),
    :delete(:cy),
    :disable_guest(:cy),
    :set_role(:max, :manager),
    :set_disabled(:max, false),
    :crash,
  )
  play(() => work_through([earlier, ousting]))
}
