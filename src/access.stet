// Who a client is, and what it may do.
import net
import server/auth_throttle
import server/config
import ./client { Role }
import ./protocol { Request, SignIn }

pub type Credentials { nodes: config.Tokens, operators: config.Tokens }

pub fn Credentials.from_env() -> Credentials {
  nodes = config.tokens_from_env("NODE_TOKENS")
  operators = config.tokens_from_env("OPERATOR_TOKENS")
  if nodes.overlaps(operators) {
    fail config.invalid("NODE_TOKENS", "has a token that is also in OPERATOR_TOKENS")
  }

  Credentials { nodes, operators }
}

// Checks the token against those of the role that the client asked for.
pub fn Credentials.verify(self, socket: net.Conn, sign_in: SignIn) -> auth_throttle.Outcome<Text> {
  claim if result is :valid(_) {
    any auth_throttle.verify_token_text(_, token, tokens) returned outcome {
      outcome == result
        and token == sign_in.token
        and identical(tokens, if sign_in.role is :operator { @operators } else { @nodes })
    }
  }

  match sign_in.role {
    :node => auth_throttle.verify_token_text(socket, sign_in.token, @nodes)
    :operator => auth_throttle.verify_token_text(socket, sign_in.token, @operators)
  }
}

pub fn allows(role: Role, request: Request) -> Bool {
  match request {
    :change(:register_task(_, _, _, _) | :register_for(_, _, _, _) | :register(_, _, _)) => true
    :change(:admit_job_within(_, _, _) | :admit_job(_, _)) => true
    // The schedule checks who owns the task.
    :change(:retire_within(_, _, _, _) | :replace_within(_, _, _, _, _, _)) => true
    :change(:retire_task(_, _, _, _) | :replace_task(_, _, _, _, _, _)) => true
    :change(:set_bandwidth(_) | :correct_within(_, _, _, _) | :correct_end(_, _, _, _)) | :report =>
      role is :operator
  }
}
