// The kinds of permit that each office handles, which moderators list.
import calls { Edit, Seen }
import fields
import server/backend { Staff, Tx }
import ./state { Advice, OfficeName, Permit, PermitName, State }

pub data PermitDetails {
  office: OfficeName,
  name: PermitName,
  advice: Advice = "",
  is_open: Bool = true,
}

pub data ListedPermit { key id: Text, details: PermitDetails }

pub data PermitRow { permit: ListedPermit, case_count: Int }

pub PermitRow is fields.Fields
pub ListedPermit is fields.Fields
pub PermitDetails is fields.Fields

fn ListedPermit.new(id: Str, permit: Permit) -> ListedPermit {
  Permit { office, name, advice, is_open } = permit
  ListedPermit { id, details: PermitDetails { office, name, advice, is_open } }
}

pub spec fn ListedPermit.is_as_saved(self, db: State) -> Bool {
  PermitDetails { office, name, advice, is_open } = @details
  db.permits.row(@id) == Permit { office, name, advice, is_open }
}

pub fn find(db: State, id: Str) -> ListedPermit {
  permit = db.permits.get(id) else fail calls.not_found("That permit is no longer listed.")
  ListedPermit(id, permit)
}

// Returns the permits in order of office, and then of name.
pub fn all(db: State) -> List<ListedPermit> {
  claim every listed in result { listed.is_as_saved(db) }
  claim every id: Text {
    if db.permits.has(id) { result.any(it => it.id == id) }
  }

  db.permits.all_by(it => it.name).to_list().map(((id, permit)) => ListedPermit(id, permit))
}

export query list(db: State) -> List<ListedPermit> by anyone { all(db) }

export query one(db: State, id: Text) -> ListedPermit { find(db, id) }

export query manage(_: Staff, db: State) -> List<PermitRow> {
  all(db).map(permit => PermitRow { permit, case_count: db.case_count(permit.id) })
}

export mutation add(_: Staff, edit db: State, edit tx: Tx, details: PermitDetails) -> Text {
  id = tx.new_id()
  save(edit db, id, details)
  id
}

export mutation update(
  _: Staff,
  edit db: State,
  id: Text,
  change: Edit<PermitDetails>,
) -> PermitDetails {
  details = change.over(find(db, id).details)
  save(edit db, id, details)
  details
}

export mutation remove(_: Staff, edit db: State, seen: Seen<ListedPermit>) {
  id = seen.value.id
  seen.check_unchanged(find(db, id))
  if db.case_count(id) > 0 {
    fail calls.invalid("That permit has cases, which belong to their applicants. Close it instead.")
  }

  _ = db.disputes.remove_range(:under(id))
  db.permits.remove(id)
}

fn save(edit db: State, id: Str, details: PermitDetails) {
  PermitDetails { office, name, advice, is_open } = details
  permit = Permit { office, name, advice, is_open }
  saved = db.permits.get(id)
  check_name(office, saved?.office)
  check_name(name, saved?.name)
  if db.is_name_taken(id, permit) {
    fail calls.invalid("That office already has a permit of this name.")
  }

  db.permits.put(id, permit)
}

// An older name may have a control character, which mustn't keep its permit from being edited.
fn check_name(name: Str, saved: Str?) {
  if name.has_controls() and saved != name {
    fail calls.invalid("A name can't have a control character, such as a tab or a line break.")
  }
}
