// An invitation belongs to whoever last sent it or set its role, and ends when they're disabled or
// demoted. Otherwise they could invite another address of theirs, and come back by that.
import server/backend { Tx }
import server/members
import server/members { Member, Permission }
import server/rules { no_caller }
import ./roles { Role }
import ./state { database, State }

// Removes someone who hasn't accepted, which ends their link and frees their address.
pub fn end(edit db: State, edit tx: Tx, id: Str, permission: Permission) {
  members.withdraw_invitation(edit tx, id, permission, database)
  db.names.remove(id)
  db.invitations.remove(id)
}

// Ends each that's this member's, or may be. Earlier releases didn't save whose an invitation was.
pub fn end_all_from(edit db: State, edit tx: Tx, member: Member, permission: Permission) {
  if member.invited or member.role < Role.technician.rank() { return }
  for invitee in tx.members.list().items.filter(it => it.invited) {
    owner_id = db.invitations.get(invitee.id)
    if owner_id is none or owner_id == member.id { end(edit db, edit tx, invitee.id, permission) }
  }
}

// Earlier releases ended none as they disabled someone. This runs before anyone can accept one.
pub fn end_all_from_the_disabled() {
  database.change(no_caller(), (db, tx) => {
    for member in tx.members.list().items.filter(it => it.disabled) {
      end_all_from(edit db, edit tx, member, members.allowed_by_app())
    }
  })
}
