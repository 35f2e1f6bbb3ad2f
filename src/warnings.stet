// What a scorekeeper should be told about a change that was saved all the same.

pub type Warning = | not_compacted(obstacle: Text)
