// The search's claims are about positions in the catalog. These lemmas carry them over to the
// reply, which has part numbers.
part of options

spec fn Ranking.shows(self, basis: Basis, catalog: Catalog, shortlist: search.Shortlist) -> Bool {
  @has_more == shortlist.has_more
    and @options.size == shortlist.best.size
    and every i, choice in shortlist.best {
      search.is_option(basis.demand, catalog, choice)
        and @options[i].describes(basis, combination_at(catalog, choice))
    }
}

proof fn left_out_is_no_cheaper(
  reply: Ranking,
  basis: Basis,
  catalog: Catalog,
  shortlist: search.Shortlist,
  chosen: Combination,
) {
  require reply.shows(basis, catalog, shortlist)
  require every choice: Choice {
    if search.is_option(basis.demand, catalog, choice) { shortlist.accounts_for(choice) }
  }

  require is_on_offer(basis, catalog, chosen), not reply.lists(basis, chosen)
  claim reply.has_more and every option in reply.options { option.price <= chosen.total_price() }

  if catalog.motors.find(chosen.motor) is some(motor)
      and catalog.gearboxes.find(chosen.gearbox) is some(gearbox)
      and catalog.brakes.find(chosen.brake) is some(brake) {
    choice = Choice { motor, gearbox, brake, price: chosen.total_price() }
    prove not shortlist.best.has(choice)
  }
}

proof fn order_is_kept(
  reply: Ranking,
  basis: Basis,
  catalog: Catalog,
  shortlist: search.Shortlist,
) {
  require reply.shows(basis, catalog, shortlist)
  claim every j in 0..reply.options.size {
    every i in 0..j {
      reply.options[i].price <= reply.options[j].price
        and (not catalog.is_in_order() or reply.options[i].outranks(reply.options[j]))
    }
  }
}

proof fn more_are_unlisted(
  reply: Ranking,
  basis: Basis,
  catalog: Catalog,
  shortlist: search.Shortlist,
) {
  require reply.shows(basis, catalog, shortlist)
  claim if catalog.is_in_order() and any choice: Choice {
    search.is_option(basis.demand, catalog, choice) and not shortlist.best.has(choice)
  } {
    any chosen: Combination {
      is_on_offer(basis, catalog, chosen) and not reply.lists(basis, chosen)
    }
  }

  prove every choice: Choice {
    if catalog.is_in_order()
        and search.is_option(basis.demand, catalog, choice)
        and not shortlist.best.has(choice) {
      is_on_offer(basis, catalog, combination_at(catalog, choice))
        and not reply.lists(basis, combination_at(catalog, choice))
    }
  }
}
