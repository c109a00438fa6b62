// The kinds of help that a friend can offer and a family can ask for.
pub table Kind | label: Str           | example: Str {
  yard         | "Mowing and yard"    | "Mow the front and back"
  pickup       | "School pickup"      | "Pick up Sofia from Lincoln Elementary"
  childcare    | "Watching the kids"  | "Watch the kids during my appointment"
  meal         | "A meal"             | "Dinner for three"
  errand       | "Errands"            | "Collect a grocery order"
  ride         | "A ride"             | "Drive Mateo to soccer"
  repair       | "Home and car fixes" | "Look at a dripping faucet"
  pets         | "Pet care"           | "Walk the dog at lunchtime"
  company      | "Company"            | "Coffee and a grown-up conversation"
}
