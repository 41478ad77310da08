import keys
import server/scenarios { Reply, anonymous, fill_in_path, served_routes }
import ./helpers {
  admin, ids, lacks, new_group, new_pile, open_sampled_yard, test_keys, with_server,
}

with scenarios
with Keys, keys.KeyChecks = test_keys()

fn is_refused_for(reply: Reply, parameter: Str) -> Bool {
  reply.status() == 400 and reply.text_at("error").starts_with("{parameter}: ")
}

test "a filter that's unknown or empty is refused, and paging works as before" {
  with_server(() => {
    yard = open_sampled_yard()
    for ticket in ["T-1", "T-2"] { _ = yard.deliver(ticket, yard.ann, 40_000) }
    for (path, parameter) in [
      ("/statements?period=1", "period"),
      ("/stock?season_id=1", "season_id"),
      ("/withdrawals?group_id=1", "group_id"),
      ("/loads?hauler=2", "hauler"),
      ("/loads/1?x=1", "x"),
      ("/loads?ticket=", "ticket"),
      ("/loads?season_id=", "season_id"),
    ] {
      expect is_refused_for(admin().get(path), parameter)
    }

    found = admin().get("/loads?ticket=t-1")
    expect found.int_at("items.size") == 1 and found.text_at("items.0.ticket") == "T-1"

    first = admin().get("/loads?limit=1")
    expect first.int_at("items.size") == 1 and first.text_at("items.0.ticket") == "T-1"
    rest = admin().get("/loads?after={first.text_at("next")}")
    expect rest.int_at("items.size") == 1 and rest.text_at("items.0.ticket") == "T-2"
    expect admin().get("/loads?after=").int_at("items.size") == 2

    expect anonymous().get("/healthz?x=1").status() == 200
    expect anonymous().get("/stock?season_id=1").status() == 401
    expect yard.ann.client.get("/stock?season_id=1").status() == 403
  })
}

// Each list and its filters, as README.md gives them. Any other route takes no parameter.
const lists: List<(Str, Str)> = [
  ("/accounts", ""),
  ("/haulers", ""),
  ("/seasons", ""),
  ("/groups", "season_id"),
  ("/piles", ""),
  ("/loads", "season_id group_id hauler_id pile_id period ticket truck in_yard sample"),
  ("/loads/:id/corrections", ""),
  ("/withdrawals", "pile_id"),
  ("/statements", "season_id hauler_id"),
]

fn value_for(parameter: Str) -> Str {
  match parameter {
    "in_yard" => "true"
    "sample" => "awaiting"
    else => "1"
  }
}

// This finds each route by itself, including any that are added later.
test "each GET takes its own parameters, and refuses any other" {
  set_time_limit(120s)
  with_server(() => {
    yard = open_sampled_yard()
    _ = yard.deliver("T-1", yard.ann, 40_000)
    expect yard.run_pay().status() == 201
    names = Set.of(lists.flat_map(list => list.1.words().list()) + ["x", "id", "Ticket", "page"])
    routes = served_routes().filter(route => route.0 == "GET" and route.1 != "/healthz")
    expect lists.all(list => routes.any(route => route.1 == list.0))
    for (_, pattern) in routes {
      path = fill_in_path(pattern.replace(":hauler_id", "{yard.ann.id}"), ["1"])[0]
      filters = lists.first_where(list => list.0 == pattern)?.1
      expect admin().get(path).status() == 200 and admin().get("{path}?").status() == 200
      for name in names {
        reply = admin().get("{path}?{name}={value_for(name)}")
        is_filter = (filters else "").words().has(name)
        expect if is_filter { reply.status() == 200 } else { is_refused_for(reply, name) }
        for empty in ["{name}=", "{name}"] {
          expect is_refused_for(admin().get("{path}?{empty}"), name)
        }
      }

      if filters is none {
        expect is_refused_for(admin().get("{path}?limit=1"), "limit")
        expect is_refused_for(admin().get("{path}?after="), "after")
      } else {
        expect admin().get("{path}?after=&%6cimit=1").status() == 200
        expect is_refused_for(admin().get("{path}?limit=1&%78=1"), "x")
        expect is_refused_for(admin().get("{path}?limit="), "limit")
      }

      // Whoever is turned away gets the same answer, whatever they ask for.
      for client in [anonymous(), yard.ann.client, yard.scaler.client] {
        status = client.get(path).status()
        expect client.get("{path}?x=1").status() == if status is 401 | 403 { status } else { 400 }
      }
    }
  })
}

test "loads are filtered by pile and by group, and withdrawals by pile" {
  with_server(() => {
    yard = open_sampled_yard()
    (south, _) = (new_pile("South"), new_group(yard.season, "pine", one_in: 1))
    first = yard.deliver("T-1", yard.ann, 40_000)
    second = yard.deliver("T-2", yard.ann, 40_000, pile: south)
    third = yard.deliver("T-3", yard.ann, 40_000, "pine", south)
    expect ids(admin().get("/loads?pile_id={south}")) == [second, third]
    expect ids(admin().get("/loads?group_id={yard.spruce}")) == [first, second]
    expect ids(admin().get("/loads?pile_id={south}&group_id={yard.spruce}")) == [second]
    expect ids(admin().get("/loads?pile_id=99")).is_empty()

    expect yard.withdraw(yard.spruce, 1000).status() == 201
    from_south = yard.withdraw(yard.spruce, 2000, south).int_at("id")
    expect ids(admin().get("/withdrawals?pile_id={south}")) == [from_south]
    expect admin().get("/stock").json_at("m3") == "140.400"
  })
}

test "a page has at most 100 items, and its next leads to the rest" {
  with_server(() => {
    piles = List.filled_by(101, n => new_pile("pile {n}"))
    first = admin().get("/piles")
    expect ids(first) == piles[..100]
    rest = admin().get("/piles?after={first.text_at("next")}")
    expect ids(rest) == piles[100..] and lacks(rest, ["next"])
    expect admin().get("/piles?limit=100").body == first.body
    for paging in ["limit=0", "limit=101", "after=x"] {
      expect admin().get("/piles?{paging}").status() == 400
    }
  })
}
