// Logging in, failing to, and keeping the tokens secret.
import tasks
import server/scenarios { checkpoint, count_writes_containing, set_disk_fault, write_bytes }
import ../main { with_broker, with_limits }
import ../talk
import ./clients { Loft, expect_ok, log_in, outcome, send }
import ./samples { arrival_of }

with scenarios

test "publishing takes a login, and a wrong token closes the connection" {
  with_broker(() => {
    expect outcome("fan", "BIRD KID COCK HEN") == "login_needed"

    reply = write_bytes("jan", "LOGIN wrong\nBIRD KID COCK HEN\n", 5s)
    expect reply.bytes() == "ERR bad_token no loft has that token\n"
    expect reply.is_closed()
    expect outcome("fan", "PEDIGREE KID") == "no_pedigree"
  })
}

test "after a second login, a connection publishes as that loft and no longer as the first" {
  with_broker(() => {
    expect_ok("jan", ["BIRD KID COCK HEN"])
    log_in("jan", :els)
    expect outcome("jan", "BIRD KID - -") == "not_yours"
    expect_ok("jan", ["BIRD HEN - -"])
    expect send("fan", "PEDIGREE HEN") == "OK sire=- dam=- loft=els"
  })
}

test "a login with no token or an extra word closes the connection, as a wrong token does" {
  login = each("LOGIN", "LOGIN els {Loft.els.token()}")
  with_broker(() => {
    reply = write_bytes("jan", "{login}\nBIRD KID COCK HEN\n", 5s)
    expect outcome("fan", "PEDIGREE KID") == "no_pedigree"
    expect reply.bytes() == "ERR bad_token no loft has that token\n"
    expect reply.is_closed()
  })
}

type LoginWord = token | name | other(Text)
type LoginWords = List<LoginWord> where it.size <= 3

test "what follows a login is published as its token's loft, or not at all" (words: LoginWords) {
  written = words.map(word => match word {
    :token => Loft.els.token()
    :name => "els"
    :other(text) => text.replace("\n", " ")
  })

  rest = written.join(" ")
  with_broker(() => {
    reply = write_bytes("jan", "LOGIN {rest}\nBIRD KID COCK HEN\n", 5s)
    if rest.trim() == Loft.els.token() {
      expect send("fan", "PEDIGREE KID") == "OK sire=COCK dam=HEN loft=els"
    } else {
      expect outcome("fan", "PEDIGREE KID") == "no_pedigree"
      expect reply.is_closed()
    }
  })
}

test "after 30 wrong tokens a login has to wait, and that closes the connection too" {
  with_limits(talk.options, :public, () => {
    log_in("jan", :jan)
    replies = tasks.map_index(30, i => outcome("guesser-{i}", "LOGIN wrong"))
    expect replies == List.filled(30, "bad_token")

    reply = write_bytes("jan", "LOGIN wrong\nBIRD KID COCK HEN\n", 5s)
    expect reply.bytes()
      == "ERR try_later there have been too many wrong tokens from this address\n"
    expect reply.is_closed()
    expect outcome("fan", "PEDIGREE KID") == "no_pedigree"

    // The guesser can't lock out a loft that shares his address.
    log_in("again", :jan)
  })
}

test "a token is never sent back, logged or saved, even from a mistyped login" {
  token = Loft.jan.token()
  with_broker(() => {
    since = checkpoint()
    requests = ["LOGIN {token}", "LOGIN {token}x", "LOGIN jan {token}", "LOGON {token}", token]
    for index, request in requests { expect not send("typist-{index}", request).contains(token) }

    expect_ok("typist-0", ["BIRD KID COCK HEN", arrival_of("KID")])
    set_disk_fault(:full)
    expect outcome("typist-0", "BIRD KID - -") == "down"

    expect since.was_logged("the store failed") and not since.was_logged(token)
    expect count_writes_containing("Quievrain") > 0 and count_writes_containing(token) == 0
  })
}
