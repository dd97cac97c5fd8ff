// The firm chooses a station's engineers, and this lets the station see whom it has chosen.
import fields
import server/backend { Request, User }
import server/members { Member, Members }
import ./access { Caller }
import ./account
import ./state { database, State }

pub table Status | label: Str {
  invited        | "Invited"
  active         | "Active"
  disabled       | "Disabled"
}

pub data Engineer { key email: Text, name: Text, status: Status }

pub Engineer is fields.Fields

// The engineers of the caller's own station. It's empty for someone who has no station.
export query list(user: User, request: Request) -> List<Engineer> {
  accounts = database.members()
  database.read(request, db => colleagues_of(user, db, accounts))
}

fn colleagues_of(user: User, db: State, accounts: Members) -> List<Engineer> {
  access.colleagues(db, Caller(user)).filter_map(id => {
    // Someone who was invited after the accounts were read is listed the next time.
    member = try accounts.get(id)
    Engineer { email: member.name, name: account.name_of(db, id), status: status_of(member) }
  })
}

// An invitation that's disabled can't be used.
fn status_of(member: Member) -> Status {
  if member.disabled { :disabled } else if member.invited { :invited } else { :active }
}
