// Whether the store is turning audio away. A damaged file makes it do so in the end, while it still
// takes other changes, so the requests wouldn't find out by themselves.

pub shared port Stalls = StalledTasks { begin, end, are_any }

pub data StalledTasks { count: Int = 0 }

fn StalledTasks.begin(edit self) { @count += 1 }

fn StalledTasks.end(edit self) { @count -= 1 }

fn StalledTasks.are_any(self) -> Bool { @count > 0 }
