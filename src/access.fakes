// For a test that has no request to make a Viewer from.
pub fn fake_child(id: Str) -> Viewer { Viewer { id, is_leader: false } }
