// Why a rule says no. A client gets 409, with the case's name as the code.
import error
import json { Json }
import sql { Row }

pub table Refusal      | sentence: Literal {
  not_open             | "The group is no longer open."
  no_host              | "The group has no host."
  already_joined       | "You already have an order in this group."
  not_a_member         | "You have no order in this group."
  area_unsuitable      | "The pickup area isn't one that everyone accepts."
  date_too_late        | "The pickup date is after someone's latest date."
  no_room              | "There's no host with room for so many units."
  price_would_rise     | "That would raise someone's unit price."
  short                | "The group hasn't reached its minimum."
  not_placed           | "The group isn't waiting for a delivery."
  too_early            | "The pickup day hasn't come yet."
  finished             | "The group has been delivered, canceled or merged."
  has_host             | "The group has a host."
  delivery_due         | "A delivery that's due has to be marked as delivered, or canceled, first."
  not_a_pair           | "A merger needs different groups for the same product."
  not_short            | "A group that has reached its minimum can only take in short ones."
  further_from_minimum | "That would leave a group further from its minimum."
  less_time_to_fill    | "That would leave a short group with less time to fill."
  consent_needed       | "Someone who is asked hasn't agreed."
  merger_pending       | "One of the groups is already waiting to merge."
  not_pending          | "The merger is no longer waiting."
}

pub Refusal is Json, Row

pub fn Refusal.error(self) -> error.Error { @saying(@sentence) }

// Use this where the usual sentence would mislead.
pub fn Refusal.saying(self, sentence: Literal) -> error.Error {
  error.conflict("{sentence}", code: "{self}")
}
