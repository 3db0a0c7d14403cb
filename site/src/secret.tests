// Two nights that differ only in who the stranger is have to look, read and sound the same.
import ./picture/frame { Blow, Frame }
import ./picture/moments { play_on, wash_over }
import ./picture/tracing { marks_of }
import ./rules/game { Game, with_strangers }
import ./rules/night { Night }
import ./rules/playing {
  name, name_together, next_thump, play_until_print, sing_to_the_end, tide_with,
}
import ./rules/ring { Player, neighbour_seats }
import ./sound/tunes { phrase_for }
import ./story/caption { caption_for }
import ./story/description { describe_table }
import ./story/pointing { finger_words }

fn expect_alike(worlds: [Frame], is_detailed: Bool = false) {
  expect marks_of(worlds[0], is_detailed: is_detailed)
    == marks_of(worlds[1], is_detailed: is_detailed)

  (one, other) = (worlds[0].game, worlds[1].game)
  expect describe_table(one) == describe_table(other)
  expect one.can_cut_verse() == other.can_cut_verse()
  expect phrase_for(one.night(), one.rhythm.waulking)
    == phrase_for(other.night(), other.rhythm.waulking)
  for player in Player.all {
    expect finger_words(one, player) == finger_words(other, player)
  }

  for counts_aloud in [false, true] {
    expect caption_for(one, counts_aloud) == caption_for(other, counts_aloud)
  }
}

fn wait(edit worlds: List<Frame>, time: Size) {
  for edit world in worlds { play_on(edit world, time) }
}

// A thump that would bring a print up in either world is left out, since that's meant to tell.
fn thump_in_vain(edit worlds: List<Frame>, player: Player) {
  var tried = worlds
  for edit world in tried {
    thump = world.game.thump(player)
    if thump == :raised_print { return }
    world.last_blows[player] = Blow { thump, time: world.now }
  }

  worlds = tried
}

// Compares the worlds at each second of a wash, and again as the song is taken up.
fn wash_alike(edit worlds: List<Frame>, sitter: Int, seconds: Int = 4) {
  for edit world in worlds {
    wash_over(edit world, world.game.circle().seat_of(sitter), watch: 0)
  }

  for _ in 0..seconds {
    wait(edit worlds, 1000)
    expect_alike(worlds, is_detailed: true)
  }

  for edit world in worlds { world.game.sing() }
  expect_alike(worlds)
}

test "nothing gives the stranger or the print away, through a whole song and a wasted wash" {
  set_time_limit(120s)
  night = each(Night.monday, :tuesday, :wednesday, :thursday, :friday, :saturday)
  for seed, strangers in neighbour_seats(night.seats).chunks(2) {
    var worlds = strangers.map(seat => Frame {
      game: with_strangers(Game(night, seed), [seat]),
      counts_aloud: true,
      may_zoom: true,
    })

    expect worlds[0].game != worlds[1].game
    expect_alike(worlds, is_detailed: true)

    for edit world in worlds { world.game.sing() }
    var frames = 0
    while worlds[0].game.is_singing() {
      wait(edit worlds, 230)
      frames += 1
      if frames % 3 == 0 { thump_in_vain(edit worlds, Player.all[frames % 2]) }
      expect_alike(worlds)
    }

    innocent = neighbour_seats(night.seats).filter(sitter => not strangers.has(sitter))[0]
    for edit world in worlds {
      name(edit world.game, :left, world.game.circle().seat_of(innocent))
    }

    expect_alike(worlds)
    wash_alike(edit worlds, innocent, seconds: 8)
    expect worlds[0].game.cleared == [innocent] and worlds[0].game.rhythm.thumps_in_time.total() > 0
  }
}

// Both tides have one stranger in common, who is named. They differ in the other two, and so in
// where the named one's seat comes among the three.
test "naming one stranger gives nothing away about the others" {
  set_time_limit(120s)
  night = each(Night.all)
  seats = neighbour_seats(night.seats)
  (known, innocent) = (seats[2], seats[5])
  var worlds = [[known, seats[0], seats[1]], [known, seats[4], seats[3]]].map(strangers => Frame {
    game: with_strangers(Game(night, 1, kind: :tide), strangers),
    counts_aloud: true,
    may_zoom: true,
  })

  for edit world in worlds {
    world.game.sing()
    play_until_print(edit world.game)
    if world.game.rhythm.waulking.swap() is not none { next_thump(edit world.game) }
  }

  wash_alike(edit worlds, known)
  var frames = 0
  while worlds[0].game.is_singing() {
    wait(edit worlds, 430)
    frames += 1
    thump_in_vain(edit worlds, Player.all[frames % 2])
    expect_alike(worlds)
  }

  wash_alike(edit worlds, innocent)
  expect worlds[0].game.circle().named == [known] and worlds[0].game.cleared == [innocent]
}

test "nor does it tell where that stranger came in the order, beyond whose the last print was" {
  var worlds = [[2, 7, 5], [7, 2, 5]].map(strangers => Frame {
    game: with_strangers(Game(:monday, 1, kind: :tide), strangers),
    counts_aloud: true,
  })

  for edit world in worlds { world.game.sing() }
  for edit world in worlds { sing_to_the_end(edit world.game) }
  for sitter in each([2, 7], [5, 2]) { wash_alike(edit worlds, sitter) }
}

// The first print comes up. Those who are still hidden after each naming may be anyone, in any
// order, so the offer has to go by just what the players have been told.
test "the offer of the next verse gives away neither a stranger nor a print that hasn't come up" {
  set_time_limit(120s)
  night = each(Night.monday, :tuesday, :saturday)
  var offers = Map<Text, Bool>()
  seats = neighbour_seats(night.seats)
  for first in 0..seats.size {
    strangers = [0, 1, 3].map(step => seats[(first + step) % seats.size])
    var game = tide_with(night, strangers)
    play_until_print(edit game)
    expect_offers_alike(game, strangers, "", edit offers)
  }

  expect offers.any((_, is_offered) => is_offered) and offers.any((_, is_offered) => not is_offered)
}

// Names each stranger as each later bar begins, and then each of the other two.
fn expect_offers_alike(take game: Game, strangers: [Int], told: Str, edit offers: Map<Text, Bool>) {
  while game.is_singing() {
    next_thump(edit game)
    waulking = game.rhythm.waulking
    if waulking.beat % 4 != 0 or not game.can_whisper() { continue }
    if game.rhythm.fresh_sighting() is not none { continue }
    for sitter in strangers.filter(it => not game.has_washed(it)) {
      var named = copy game
      name_together(edit named, game.circle().seat_of(sitter))
      now = "{told} {waulking.verse_number}:{waulking.beat} {named.circle().dried_by() == sitter}"
      expect offers.get_or_insert(now, named.can_cut_verse()) == named.can_cut_verse()
      if named.circle().named.size == 2 { continue }
      named.cut_verse()
      named.sing()
      expect_offers_alike(named, strangers, now, edit offers)
    }
  }
}
