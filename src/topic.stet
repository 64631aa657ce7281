// What a stated rule or an acceptance is about: one subject, in the components of one name.

// `subject` is written as in a finding's title. It comes first since it tells topics apart soonest,
// and each acceptance's topic is compared with each pattern's.
pub data Topic { subject: Text, component: Text }

pub fn Topic.text(self) -> Text { "{@subject} in {@component}" }
