// Who is connected, and what they may do. Each terminal and each scanner has a token of its own.
import json
import net
import settings
import server/auth_throttle
import server/config
import ./hotel { Action }
import ./names { Device }
import ./refusal { Refusal }

pub type Role = counter | scanner

pub type Caller { pub readonly device: Device, pub readonly role: Role }

pub type Keyring { counters: config.Tokens, scanners: config.Tokens }

pub fn read_keyring() -> Keyring {
  counters = read_tokens("COUNTER_TOKENS")
  scanners = read_tokens("SCANNER_TOKENS")
  if (counters.names() + scanners.names()).any(name => names.parse_device(name) is none) {
    fail config.exit_error(2, "a token's name has to be one word, of up to 64 ASCII characters")
  }

  Keyring { counters, scanners }
}

// The library takes a space or a semicolon that was typed for a comma as part of a token.
fn read_tokens(list: Literal) -> config.Tokens {
  tokens = config.tokens_from_env(list)
  written = settings.secret(list) else panic("the library refuses a list that isn't set")
  if tokens_in(written.expose()).any(token => token.has(' ') or token.has(';')) {
    fail config.invalid(list, "a token has a space or a semicolon in it. Put commas between them")
  }

  tokens
}

// A list is name:token pairs, or a JSON object that maps each token to a name.
fn tokens_in(list: Str) -> List<Text> {
  if json.try_decode<Map<Text, Text>>(list) is some(by_token) { return by_token.keys() }
  list.split(',').filter_map(pair => pair.cut(':').1)
}

pub fn Keyring.sign_in(self, socket: net.Conn, role: Role, token: Str) -> Caller fails Refusal {
  // A caller has shown a token from its role's list, and gets that token's name.
  claim if succeeds {
    result.role == role and any auth_throttle.verify_token_text(_, shown, list) returned outcome {
      shown == token
        and identical(list, if role is :counter { @counters } else { @scanners })
        and outcome is :valid(name)
        and result.device.text == name
    }
  }

  tokens = match role {
    :counter => @counters
    :scanner => @scanners
  }

  match auth_throttle.verify_token_text(socket, token, tokens) {
    :valid(name) => {
      device = names.parse_device(name) else panic("read_keyring checked the names")
      Caller { device, role }
    }
    :invalid => fail Refusal.denied
    :try_later => fail Refusal.throttled
  }
}

pub fn Caller.may_do(self, action: Action) -> Bool {
  match action {
    :check_in(_, _) | :check_out(_, _) | :cancel(_, _) => @role is :counter
    :swap(_, _, _) | :release(_, _) | :put_back(_, _) => @role is :counter
    :next_job | :finish(_) | :leave(_) | :take_over(_) => @role is :scanner
    :report_lost(_) | :report_found(_, _) => @role is :scanner
    :set_closed(_, _) => true
  }
}
