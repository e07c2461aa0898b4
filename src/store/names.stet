// What the files that calflow makes are called, and where they go.
part of store

const draft_prefix = "{state_folder}-draft"
const intent_file = "{state_folder}/intent"
const waiting_mark = ".waiting"
const rescued_mark = ".rescued-"

fn key_of(name: Str) -> Text { codec.hex(sha256.sha256(name)) }

fn record_file(name: Str) -> Text { "{state_folder}/{key_of(name)}" }

fn acceptances_file(name: Str) -> Text { "{record_file(name)}.accepted" }

fn waiting_file(name: Str) -> Text { "{record_file(name)}{waiting_mark}" }

// A rename between folders isn't atomic through a power cut on every disk, so this is in the
// table's. The key keeps it from a sibling's, and from those of a calflow folder above or below
// this one, which has another lock, and another name for any table here.
pub fn draft_file(name: Str) -> Text { "{folder_of(name)}{draft_prefix}-{key_of(name)}" }

pub fn is_draft(path: Str) -> Bool { path.trim_prefix(folder_of(path)).starts_with(draft_prefix) }

// Returns "a/b/" for a/b/c, and "" for c.
pub fn folder_of(name: Str) -> Str { name.first_bytes((name.find_last('/') else -1) + 1) }
