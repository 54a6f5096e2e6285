// The kinds of permit that each office handles.
import ./state { Advice, OfficeName, Permit, PermitName, State }

pub data PermitDetails {
  office: OfficeName,
  name: PermitName,
  advice: Advice = "",
  is_open: Bool = true,
}

pub data ListedPermit { key id: Text, details: PermitDetails }

pub fn PermitDetails.new(permit: Permit) -> PermitDetails {
  Permit { office, name, advice, is_open } = permit
  PermitDetails { office, name, advice, is_open }
}

export query list(db: State) -> List<ListedPermit> by anyone {
  db.permits.all().map(row => ListedPermit { id: row.key(), details: PermitDetails(row.value()) })
}
