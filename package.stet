stet 56 sha384:658c0ceddce032c2ec93ad0d6c2df790ca35b82e3f3ce2910de0543e517042ed50e513aa28f6096ac7d51be6bb79e9c1

// All that this program may access. If its code needs more, stet check says what to add.
limits src/main.stet
  may listen on ($HOST or 127.0.0.1):($PORT or 8080)
  may connect to $SMTP
  may read $BACKUP_SENT
  // `including` lets an operator link a subfolder to another disk, which they name in MORE_DATA.
  may edit ($DATA or data) including $MORE_DATA

  // Every change has to be proved to keep the rules.
  nobody may use saved_state.Tx.skip_proof

  // Accounts and their email addresses are the business of one module, which only admins can call.
  only src/people may use server/members except members.Members.new_roles

  // Nobody joins without an invitation.
  nobody may use backend.sign_up, backend.sign_up_with_code, members.sign_up
  nobody may use members.sign_up_and_log_in, members.sign_up_by_name, members.sign_up_as_guest
  nobody may use members.sign_up_with_identity

  // These would change who has access without logging it, or let an admin sign as the officer.
  nobody may use members.add_account, members.remove_account, members.delete_account
  nobody may use password_reset.invite_by_hand
  nobody may use members.set_password, members.set_name, members.allowed_by_app

// The sites that the page may load from or send to. It checks each address against this as it runs (stet doc NEEDS, Pages).
limits site
  may connect to self

  // Every save on a breakage takes a Seen, so none can go round the stop for someone else's change.
  only site/src/saves may use calls.Seen.of, calls.deciding_on

ui site/
shared share/  // Both the server and the page may import these files, so anyone can read them.
