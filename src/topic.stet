// What a stated rule or an acceptance is about: one subject, in the components of one name.

// `subject` is written as in a finding's title.
pub data Topic { component: Text, subject: Text }

pub fn Topic.text(self) -> Text { "{@subject} in {@component}" }
