// Who a client is, and what it may do.
import json
import net
import settings
import server/auth_throttle
import server/config
import ./client { Role }
import ./protocol { Request, SignIn }

const min_token_size = 16

pub type Credentials { nodes: config.Tokens, operators: config.Tokens }

pub fn Credentials.from_env() -> Credentials {
  nodes = read_tokens("NODE_TOKENS")
  operators = read_tokens("OPERATOR_TOKENS")
  if nodes.overlaps(operators) {
    fail config.invalid("NODE_TOKENS", "has a token that is also in OPERATOR_TOKENS")
  }

  Credentials { nodes, operators }
}

// A message shows nothing from the list, since even a name may be a token in the wrong place.
fn read_tokens(list: Literal) -> config.Tokens {
  tokens = config.tokens_from_env(list)

  // The library's table only has hashes, and doesn't say how many, so the list is read again.
  secret = settings.secret(list) else panic("the library has just read it")
  listed = tokens_in(secret.expose())
  if listed.size > tokens.names().size { fail config.invalid(list, "has the same name twice") }
  if listed.any(token => token.size < min_token_size) {
    fail config.invalid(list, "has a token under {min_token_size} bytes")
  }

  tokens
}

// The library has accepted this text, as `name:token` pairs or as JSON that maps tokens to names.
fn tokens_in(text: Str) -> List<Text> {
  if json.try_decode<Map<Text, Text>>(text) is some(names) { return names.keys() }
  text.split(',').map(pair => pair.cut(':').1 else panic("each pair has a colon"))
}

// Checks the token against those of the role that the client asked for.
pub fn Credentials.verify(self, socket: net.Conn, sign_in: SignIn) -> auth_throttle.Outcome<Text> {
  claim if result is :valid(_) {
    any auth_throttle.verify_token_text(_, token, tokens) returned outcome {
      outcome == result
        and token == sign_in.token
        and identical(tokens, if sign_in.role is :operator { @operators } else { @nodes })
    }
  }

  match sign_in.role {
    :node => auth_throttle.verify_token_text(socket, sign_in.token, @nodes)
    :operator => auth_throttle.verify_token_text(socket, sign_in.token, @operators)
  }
}

pub fn allows(role: Role, request: Request) -> Bool {
  match request {
    :change(:register(_, _, _, _) | :admit_job(_, _, _)) => true
    // The schedule checks who owns the task.
    :change(:retire(_, _, _, _) | :replace(_, _, _, _, _, _)) => true
    :change(:set_bandwidth(_) | :correct_end(_, _, _, _)) | :report => role is :operator
  }
}
