// Gives scenes their members. Each has a mailbox at example.com, which is usually their name.
//
// `Server.FILE.NAME(…)` makes the call that the page would. A client's `send` sends it and returns
// the result, or fails as it would on the page. `post_call` returns the whole reply.
import calls { Edit }
import server/scenarios {
  Checkpoint, TestClient, anonymous, as_user, becomes_true, checkpoint, last_as_reply, start,
}
import ../account { UserName }
import ../people
import ../reset
import ../roles { Role }

// Returns someone whom the admin has invited, and who has accepted and signed in.
pub fn joined(name: UserName, role: Role = :angler) -> TestClient {
  accept(invite(signed_in("admin"), name, role))
  signed_in(name.lower_ascii())
}

// Returns the code in their link.
pub fn invite(
  sender: TestClient,
  name: UserName,
  role: Role = :angler,
  mailbox: Text? = none,
) -> Text {
  (address, since) = (mailbox else name.lower_ascii(), checkpoint())
  sender.send(Server.people.invite(name, "{address}@example.com", role))
  code_in_link(address, since)
}

pub fn accept(code: Str) {
  anonymous().send(Server.reset.set_password(code, "a-password"))
}

// Waits for a mail to that mailbox. Each starts with a link to choose a password.
pub fn code_in_link(mailbox: Str, since: Checkpoint) -> Text {
  to_them: Text = "MAIL {mailbox.lower_ascii()}@example.com"
  expect becomes_true(20s, () => not since.outgoing_calls(to_them).is_empty())
  link = copy last_as_reply(since.outgoing_calls(to_them)).body.lines()[0]
  Text(link.cut('#').1 else panic("a link ends in its code"))
}

// The settings in `play` add an admin, who is `signed_in("admin")`.
pub fn signed_in(mailbox: Str) -> TestClient {
  signing_in = Server.account.sign_in("{mailbox}@example.com", "a-password")
  as_user(mailbox).with_login(anonymous().post_call(signing_in))
}

// Restarts the server with settings that add another admin. Both are called "Admin".
pub fn second_admin() -> TestClient {
  start(["ADMIN_EMAIL=second@example.com"])
  signed_in("second")
}

pub fn rename(member: TestClient, name: UserName) {
  _ = member.send(Server.account.rename(Edit.of(member.send(Server.account.my_name()), name)))
}

pub fn id_of(staff: TestClient, mailbox: Str) -> Text {
  everyone = staff.send(Server.people.list())
  copy (everyone.first_where(it => it.email == "{mailbox}@example.com") else panic("not listed")).id
}

// Everyone under People, in order, including those who are invited or disabled.
pub fn all_names(staff: TestClient) -> List<Text> {
  staff.send(Server.people.list()).map(person => person.name).sorted()
}
