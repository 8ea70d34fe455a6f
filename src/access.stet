// Who a connection is: a newcomer, a visitor who holds a place, or a loft that has logged in.
import net
import server/auth_throttle
import server/config
import server/listener
import ./names { Name }
import ./refusal { Refusal }
import ./visitors { Place, Visitors }

// `keeper` is the one loft that may give a pedigree to another, or withdraw another's arrival.
pub data Club { lofts: config.Tokens, keeper: Name? }

pub type Access { pub readonly loft: Name? = none, visitor_place: Place? = none }
  claim @loft is none or @visitor_place is none

pub fn Access.new() -> Access { Access {} }

// Makes the connection a visitor, unless it's one already or a loft's.
pub fn Access.admit(edit self) {
  if @loft is not none or @visitor_place is not none { return }
  @visitor_place = Visitors.take_place() else fail listener.EndReason.full
}

pub fn Access.log_in(edit self, socket: net.Conn, token: Str, club: Club) -> Name {
  loft = identify_loft(socket, token, club.lofts)
  @loft = loft
  @visitor_place = none
  loft
}

fn identify_loft(socket: net.Conn, token: Str, lofts: config.Tokens) -> Name {
  match auth_throttle.verify_token_text(socket, token, lofts) {
    :valid(name) => Name.of(name) else panic("main checks every loft's name")
    :invalid => fail Refusal.bad_token
    :try_later => fail Refusal.try_later
  }
}

pub fn Access.require_loft(self) -> Name { @loft else fail Refusal.login_needed }

// ## The terms of the claims

pub spec fn Access.is_admitted(self) -> Bool { @loft is not none or @visitor_place is not none }
