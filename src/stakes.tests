// The stakes as a journey begins.
pub const on_a_journey = Stakes.journey(Progress { stage: :landing, lanterns: 3, crossings: [] })
