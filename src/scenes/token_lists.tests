// Which lists of tokens the server starts with.
import json
import server/scenarios
import /src/main { Caller, Connection, expect_no_start, start_with, without_server }

with scenarios

test "a missing list of tokens stops the start" {
  (given, missing) = each(("NODE_TOKENS", "OPERATOR_TOKENS"), ("OPERATOR_TOKENS", "NODE_TOKENS"))
  without_server(["{given}={Caller.ann.pair()}"], () => { _ = expect_no_start("", missing) })
}

test "a token that both roles have stops the start" {
  variables: List<Text> = [
    "NODE_TOKENS={Caller.pump.pair()}",
    "OPERATOR_TOKENS=ann:{Caller.pump.token}",
  ]
  without_server(variables, () => { _ = expect_no_start("", "also in OPERATOR_TOKENS") })
}

// Runs the scene with these tokens in the named list, and a good one in the other. The server isn't
// started.
pub fn with_token_list(list: Str, tokens: Str, scene: fn()) {
  other = if list == "NODE_TOKENS" { "OPERATOR_TOKENS" } else { "NODE_TOKENS" }
  without_server(["{list}={tokens}", "{other}=pump:token-in-the-other-list"], scene)
}

fn expect_list_refused(list: Str, fault: Str, tokens: [Str]) {
  output = expect_no_start("--data new", "error: {list}: {fault}")
  for token in tokens { expect not output.contains(token) }
  expect scenarios.main_host()
    .edit_disk(disk => disk.files.is_empty() and not disk.folders.has("new"))
}

// Starts the server, and signs in with each token.
fn sign_in_each(list: Str, tokens: [Str]) -> List<Connection> {
  start_with(["--initial-bandwidth", "1/4"])
  role = if list == "NODE_TOKENS" { "node" } else { "operator" }
  clients = tokens.map(token => Connection { name: token })
  for at, client in clients { expect client.send("AUTH {role} {tokens[at]}") == "OK" }
  clients
}

test "a name that comes twice in a list stops the start" {
  (list, name) = each(("NODE_TOKENS", "pump"), ("OPERATOR_TOKENS", "ann"))
  tokens: [Str] = ["first-node-token-0001", "second-node-token-0002", "third-node-token-0003"]
  with_token_list(list, "{name}:{tokens[0]},fan:{tokens[1]},{name}:{tokens[2]}", () => {
    expect_list_refused(list, "has the same name twice", tokens)
  })
}

type Holder = pump | pump_2 | fan | ann
type Holders = List<Holder> where it.size <= 4

// The library reads both of these forms.
fn token_list(pairs: [(Text, Text)], is_json: Bool) -> Text {
  if is_json or pairs.is_empty() {
    " {json.encode(Map.of(pairs, ((name, token)) => (token, name)))}"
  } else {
    pairs.map(((name, token)) => "{name}:{token}").join(",")
  }
}

test "a list is accepted exactly when each token is a client of its own" (holders: Holders) {
  list = each("NODE_TOKENS", "OPERATOR_TOKENS")
  pairs = List.filled_by(holders.size, at => ("{holders[at].name}", "a-token:number-{at}"))
  tokens = pairs.map(((_, token)) => token[..])
  with_token_list(list, token_list(pairs, each(false, true)), () => {
    if Set.of(holders).size < holders.size {
      return expect_list_refused(list, "has the same name twice", tokens)
    }

    for at, client in sign_in_each(list, tokens) {
      expect client.send("TASK a 3 4") == if at == 0 { "OK 0" } else { "ERR exists" }
    }
  })
}

test "a token of 15 bytes stops the start, and one of 16 signs in" {
  (list, token) =
    (each("NODE_TOKENS", "OPERATOR_TOKENS"), each("0123456789abcde", "0123456789abcdef"))
  with_token_list(list, "ann:{token}", () => {
    if token.size == 16 {
      _ = sign_in_each(list, [token])
    } else {
      expect_list_refused(list, "has a token under 16 bytes", [token])
    }
  })
}

// What a token ends with. In JSON, a backslash takes two bytes to write.
table Letter | text: Str {
  ascii      | "q"
  colon      | ":"
  backslash  | "\\"
  two_bytes  | "é"
}

type TokenSize = Int where 12 <= it <= 19

test "wherever a token is in a list, and however it's written, it needs 16 bytes" (
  letter: Letter,
  size: TokenSize,
) {
  list = each("NODE_TOKENS", "OPERATOR_TOKENS")
  token = "X".repeat(size - 2 * letter.text.size) + letter.text.repeat(2)
  var pairs: List<(Text, Text)> = [("pump", Caller.pump.token), ("fan", Caller.fan.token)]
  pairs.insert(each(0..=2), ("a-name-of-over-16-bytes", token))
  tokens = pairs.map(pair => pair.1[..])
  with_token_list(list, token_list(pairs, each(false, true)), () => {
    if size >= 16 {
      _ = sign_in_each(list, tokens)
    } else {
      expect_list_refused(list, "has a token under 16 bytes", tokens)
    }
  })
}

test "a node and an operator may share a name" {
  list = each("NODE_TOKENS", "OPERATOR_TOKENS")
  with_token_list(list, Caller.pump.pair(), () => { _ = sign_in_each(list, [Caller.pump.token]) })
}
