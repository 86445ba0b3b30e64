// Reads an account's outflow: the transfers that may have been made by the sweeps that a surplus
// depends on. payers.stet finds those sweeps, and surplus.stet does the arithmetic.

part of sweeps

// The sweeps that a surplus depends on, and what they had paid just before its balance was read.
data Outflow { sweeps: [SweepKey], payments: Records }

// Reads the records of what these sweeps may have sent, even from another account, apart from the
// one that's being attempted. Their links to those records come too, since they say whose sweep
// has been made. Returns none if the journal can't be read.
fn read_payments(sweeps: [SweepKey], own: SweepKey) -> Records? {
  claim before read_sweeps(asked) { not asked.has(own) }

  // Every other sweep is looked up, and its links are followed. Nothing else is listed, since it
  // would pass for a fixed sweep that's no longer owed.
  claim if result is some(found) {
    last follow_links(given) returned some(linked)
      and any read_sweeps(asked) returned some(records) {
        asked == sweeps.filter(sweep => sweep != own)
          and given.attempts == records.attempts
          and given.links == records.links.filter(link => link.target.sweep() != own)
          and found == payments_among(given.attempts + linked, given.links)
      }
  }

  var records = try read_sweeps(sweeps.filter(sweep => sweep != own))
  records.links.retain(link => link.target.sweep() != own)
  linked = try follow_links(records)
  payments_among(records.attempts + linked, records.links)
}

// Returns the attempts whose transfers may have been made, and the links to those.
fn payments_among(attempts: [Record], links: [Link]) -> Records {
  claim every record: Record {
    result.attempts.has(record) == (attempts.has(record) and may_have_swept(record))
  }

  claim every link in result.links {
    links.has(link)
      and attempts.any(record => may_have_swept(record) and link.target == record.key())
  }

  payments = attempts.filter(record => record.state.payment() is not none)
  paid = Set.of(payments.map(record => record.key()))
  prove every key in paid {
    attempts.any(other => may_have_swept(other) and other.key() == key)
  }

  Records { attempts: payments, links: links.filter(link => paid.has(link.target)) }
}

// Returns the transfer, unless it certainly wasn't made.
fn State.payment(self) -> read Transfer? {
  match self {
    :submitting(transfer) | :settled(transfer, :accepted(_) | :abandoned(_)) => transfer
    :settled(_, :failed(_)) | :no_balance(_) | :no_surplus | :link(..) => none
  }
}
