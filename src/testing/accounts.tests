// Helpers that give a scene its people.
import calls { Edit, ExportCall }
import test_tabs { BrowserTab }
import server/scenarios {
  Checkpoint, Reply, TestClient, anonymous, as_user, becomes_true, checkpoint, last_as_reply,
}
import ../account { UserName }
import ../people
import ../reset
import ../roles { Role }

// ## Joining and signing in

// `Server.FILE.NAME(…)` makes the call that the page would. A client's `send` sends it and returns
// the result, or fails as it would on the page. `post_call` returns the whole reply.
pub fn joined(name: Str) -> TestClient { joined_as(name, name) }

// `mailbox` is their address, up to the @.
pub fn joined_as(name: Str, mailbox: Str) -> TestClient {
  since = checkpoint()
  _ = post_join(name, mailbox, none)
  as_user(mailbox).with_login(post_join(name, mailbox, mailed_code(mailbox, since)))
}

pub fn post_join(name: Str, mailbox: Str, code: Text?) -> Reply {
  anonymous().post_call(Server.account.join(name, "{mailbox}@example.com", "a-password", code))
}

// Returns the code in the newest mail to them, which starts with that or with a link that ends in
// it.
pub fn mailed_code(name: Str, since: Checkpoint) -> Text {
  to_them: Text = "MAIL {name.lower_ascii()}@example.com"
  expect becomes_true(20s, () => not since.outgoing_calls(to_them).is_empty())
  line = copy last_as_reply(since.outgoing_calls(to_them)).body.lines()[0]
  Text(line.cut('#').1 else line)
}

// The settings in `play` add a host, who is `signed_in("host")`.
pub fn signed_in(name: Str) -> TestClient {
  signing_in = Server.account.sign_in("{name}@example.com", "a-password")
  as_user(name).with_login(anonymous().post_call(signing_in))
}

pub fn join_by_form(tab: BrowserTab, name: Str) {
  tab.click("Create an account")
  tab.type("Email", "{name}@example.com")
  tab.type("Name", name)
  tab.type("Password", "a-password")
  since = checkpoint()
  tab.click("Join")
  tab.type("Code", mailed_code(name, since))
  tab.click("Join")
}

pub fn sign_in_by_form(tab: BrowserTab, name: Str, password: Str) {
  tab.type("Email", "{name}@example.com")
  tab.type("Password", password)
  tab.click("Sign in")
}

// ## Readers and hosts

// Returns someone whom the first host has invited, and their account's id.
pub fn invited(name: Str, role: Role = :reader) -> (TestClient, Text) {
  (host, since) = (signed_in("host"), checkpoint())
  host.send(Server.people.invite(name, "{name.lower_ascii()}@example.com"))
  anonymous().send(Server.reset.set_password(mailed_code(name, since), "a-password"))
  id = id_of(host, name)
  if role is not :reader { host.send(Server.people.set_role(id, role)) }
  (signed_in(name), id)
}

pub fn reader(name: Str) -> TestClient { invited(name).0 }

pub fn id_of(host: TestClient, name: Str) -> Text {
  listed = host.send(Server.people.list())
  copy (listed.first_where(it => it.name == name) else panic("not listed")).id
}

// ## Names

pub const name_is_taken = "Someone in the club already has that name. Add a surname or an initial."

pub fn renaming(client: TestClient, name: UserName) -> ExportCall<UserName> {
  Server.account.rename(Edit.of(client.send(Server.account.me()).name, name))
}

pub fn everyone(host: TestClient) -> List<Text> {
  host.send(Server.people.list()).map(it => "{it.name}, {it.role.name}")
}
