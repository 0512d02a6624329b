// The reasons that the rules give for turning a change down.
pub table Refusal   | message: Str {
  gone              | "That has changed since it was shown, so nothing was done."
  objection_stands  | "An objection has to be resolved first."
  not_cheaper       | "A cheaper version has to cost less than the full one."
  name_is_blank     | "A member needs a name."
  name_is_taken     | "Two members can't have the same name. Add an initial to tell them apart."
  no_members        | "A meeting needs at least one member."
  falls_short       | "The supporters don't have enough left to pay for that."
  share_too_small   | "Someone would then have paid more than their savings and share together. Withdraw a purchase first."
  surplus_too_large | "That surplus and everything that's carried over or refunded would come to more than a billion dollars."
  refund_too_large  | "That refund, with the surplus and everything that's carried over, would come to more than a billion dollars."
  already_withdrawn | "That purchase has already been withdrawn."
  above_funded      | "That's more than its supporters agreed to, so they have to be asked again. Withdraw the purchase, edit its price and fund it again."
  payer_falls_short | "A supporter doesn't have enough left to pay their part of the difference."
  payer_has_left    | "A supporter who has since been removed would have to pay part of that price."
  has_paid          | "They've helped pay for a purchase, so they keep their share until the next meeting."
  has_objection     | "They have an objection that isn't resolved yet."
  does_not_follow   | "A meeting's savings or refunds don't follow from the meetings before it."
}
