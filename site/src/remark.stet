// The last thing that the ringmaster has said. Until there is one, the panel shows his greeting.

pub var latest: Text? = none

pub fn say(words: Str) { @latest = words }
