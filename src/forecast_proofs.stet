// Why the forecast is right: it counts old answers just as the coordinator's ledger does. Nothing
// here runs.

part of forecast

// The ledger of a move whose switch of the name's address was ordered at `ordered`, if no server
// took longer to confirm than the forecast allows.
pub spec fn is_no_later(ledger: Ledger, plan: Plan, name: RecordId, ordered: Int) -> Bool {
  every id, record in plan.names.records {
    every server in record.servers {
      if plan.names.leads_to(name, id) and record.kind is not :alias(_) {
        confirmed = ledger.confirmed(id, server)
        server < plan.servers.size
          and confirmed.shortened is some(at)
          and at <= time_to_confirm(plan, plan.servers[server])
          and (record.kind is not :address
            or (confirmed.switched is some(switched)
              and switched <= ordered + time_to_confirm(plan, plan.servers[server])))
      }
    }
  }
}

// If confirmations are that prompt, no old answer outlives the forecast, by the rules that the
// coordinator goes by.
pub proof fn no_answer_outlives(ahead: Forecast, ledger: Ledger, name: RecordId, ordered: Time) {
  require is_no_later(ledger, ahead.plan, name, ordered)
  decreases name
  claim every time: Int {
    if ledger.could_lead_to_old(ahead.plan.names, name, time) {
      time <= ahead.last_use(name, ordered)
    }
  }

  if ahead.plan.names.records.get(name)?.target() is some(target) {
    no_answer_outlives(ahead, ledger, target, ordered)
  }
}

// The same, if no server confirmed any sooner than the forecast supposes.
pub spec fn is_no_sooner(ledger: Ledger, plan: Plan, name: RecordId, ordered: Int) -> Bool {
  every id, record in plan.names.records {
    every server in record.servers {
      if plan.names.leads_to(name, id) and server < plan.servers.size {
        wait = time_to_confirm(plan, plan.servers[server])
        confirmed = ledger.confirmed(id, server)
        (confirmed.shortened else wait) >= wait
          and (confirmed.switched is not some(at) or at >= ordered + wait)
      }
    }
  }
}

// If they're that slow, an old answer could be in use at any time up to the forecast.
pub proof fn an_answer_lasts(
  ahead: Forecast,
  ledger: Ledger,
  name: RecordId,
  ordered: Time,
  time: Time,
) {
  require name < ahead.plan.names.records.size and is_no_sooner(ledger, ahead.plan, name, ordered)
  require time <= ahead.last_use(name, ordered) and time <= Int.max_value()
  decreases name
  claim ledger.could_lead_to_old(ahead.plan.names, name, time)

  record = ahead.plan.names.records[name]
  if record.kind is :alias(target) {
    an_answer_lasts(ahead, ledger, target, ordered, time)
  } else {
    // It's the slowest server's last old answer, or else its last with the long lifetime.
    wait = ahead.waits[name]
    old_until = if record.target() is some(target) {
      ahead.last_use(target, ordered)
    } else {
      ordered + wait
    }

    issued = min(
      time,
      if time <= old_until + record.short_lifetime { old_until } else { min(wait, old_until) },
    )
    if record.target() is some(target) { an_answer_lasts(ahead, ledger, target, ordered, issued) }
    prove any server in record.servers {
      confirmed = ledger.confirmed(name, server)
      could_last(record, confirmed, issued, time)
        and (record.kind is not :address or not is_confirmed_before(confirmed.switched, issued))
    }
  }
}
