// Who may sign in, and as what.
import net
import server/auth_throttle
import server/config
import ./names { Enumerator, Id }

pub type Caller = supervisor(Id) | enumerator(Enumerator)

pub type Staff { supervisors: config.Tokens, enumerators: config.Tokens }

pub fn from_env() -> Staff {
  supervisors = config.tokens_from_env("SUPERVISORS")
  enumerators = config.tokens_from_env("ENUMERATORS")
  if supervisors.overlaps(enumerators) {
    fail config.exit_error(2, "SUPERVISORS and ENUMERATORS have a token in common")
  }

  if (supervisors.names() + enumerators.names()).any(name => Id.of(name) is none) {
    fail config.exit_error(2, "a name must be 1 to 64 lower-case letters, digits, '-', '_' or '.'")
  }

  Staff { supervisors, enumerators }
}

pub fn Staff.identify(self, socket: net.Conn, token: Str) -> auth_throttle.Outcome<Caller> {
  // The caller is the token's owner, in the role whose list has it.
  claim if result is :valid(caller) {
    any auth_throttle.verify_token_text(_, given, tokens) returned :valid(owner) {
      given == token and match caller {
        :supervisor(name) => identical(tokens, @supervisors) and name == owner
        :enumerator(name) => identical(tokens, @enumerators) and name.value == owner
      }
    }
  }

  // Enumerators come first, or each of their many sign-ins would count as a wrong guess.
  match auth_throttle.verify_token_text(socket, token, @enumerators) {
    :valid(name) => return :valid(:enumerator(Enumerator(checked_name(name))))
    :try_later => return :try_later
    :invalid => {}
  }

  match auth_throttle.verify_token_text(socket, token, @supervisors) {
    :valid(name) => :valid(:supervisor(checked_name(name)))
    :try_later => :try_later
    :invalid => :invalid
  }
}

fn checked_name(name: Str) -> Id { Id.of(name) else panic("from_env checks every name") }
