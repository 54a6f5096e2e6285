// What the server saves, and the rules that it follows. Rows are held in memory, and each change is
// synced to a log on disk before the reply is sent.
import unicode
import server/members
import server/saved_state
import server/store
import ./roles { Role }

// A form shows the message that follows each `where`.
pub type UserName = Text
  where not it.is_blank() and it.char_count() <= 100, "Enter a name of up to 100 characters."

pub type OfficeName = Text
  where not it.is_blank() and it.char_count() <= 80, "Name the office, in up to 80 characters."

pub type PermitName = Text
  where not it.is_blank() and it.char_count() <= 80, "Name the permit, in up to 80 characters."

pub type Advice = Text where it.char_count() <= 600, "Keep the advice to 600 characters."

// `advice` tells someone who seems to have been skipped what they can do about it.
pub data Permit { office: OfficeName, name: PermitName, advice: Advice, is_open: Bool }

// Names that differ only in their capitals or spacing have the same key.
pub fn Permit.name_key(self) -> (Text, Text) {
  (unicode.name_key(@office), unicode.name_key(@name))
}

pub data PermitIndexes { name: store.Index<(Text, Text)> }

pub PermitIndexes is store.Indexes<Text, Permit> {
  fn add_keys(edit self, _id: Text, permit: Permit) { @name.add_unique(permit.name_key()) }
}

pub type State {
  pub names: store.Table<Text, UserName> = store.Table(),  // by user id
  pub permits: store.Table<Text, Permit, store.InMemory, PermitIndexes> = store.Table(),  // by id
}

pub State is store.Tables

pub const database = saved_state.Database<State>.new()

// Users sign in with an email address that they've shown is theirs. Their session is in a cookie.
pub const store_options: saved_state.Options = saved_state.Options {
  members: members.Options {
    token_transport: :cookie,
    names: :confirmed_emails,
    // So that an admin who leaves can be removed by another. Any admin can then demote or disable
    // the rest, so say that in your README.
    top_role: Role.admin.rank(),
  },
}

pub State is saved_state.Stored {
  keeps_members = true
  keeps_jobs = true
  staff_role = Role.moderator.rank()  // The lowest rank for an export that takes `Staff`.

  // This runs after every change, whichever mutation, job or sign-up made it. If a rule is broken,
  // nothing is saved.
  fn rules(before: State, after: State, edit tx: saved_state.Tx) {
    // A new table won't compile until it's listed here. Give it a rule, or write `name: _`.
    State { names, permits } = after

    only_own_name = names.all_changes(before.names, (member_id, _, _) => member_id == tx.user_id)
    tx.guard_rule(
      "only a moderator can set someone else's name",
      only_own_name or tx.role >= Role.moderator.rank(),
    )

    permits_are_untouched = permits.all_changes(before.permits, (_, _, _) => false)
    kept_permits = tx.keeps_rule(
      "only a moderator changes the list of permits",
      permits_are_untouched or tx.role >= Role.moderator.rank(),
    )
    proved require kept_permits
  }
}
