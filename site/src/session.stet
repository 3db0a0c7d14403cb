// The night that's being played, and the clock that drives it. Times are in milliseconds, on the
// clock that frames and key presses share.
import ./picture/frame { Blow, Frame, Leaf, Wash, wash_time }
import ./progress
import ./rules/game { Game, Shell }
import ./rules/night { Kind, Night }
import ./rules/ring { Player, Way }
import ./rules/timekeeper { Timekeeper, longest_step }
import ./sound/conductor

// After a pause, the players get this long to find their keys again.
const breath = 1000.0

pub var leaf = Leaf.cover
pub var game = new_game(:monday, :ordinary)
pub var is_paused = false
pub var has_picture = true
var clock = Timekeeper()
var last_blows = Map<Player, Blow>()
var sighted_at = 0.0
var last_wash: Wash? = none
var sung_at = 0.0
var held_until = 0.0
var shells_before_wash = 0

live now = @clock.now
pub live is_moving = @game.is_singing() and not @is_paused and @has_picture and @now >= @held_until
pub live is_washing = @last_wash is some(wash) and @now < wash.time + wash_time
pub live offers_next_verse = @game.can_cut_verse() and not @is_washing
pub live counts_aloud = @game.night() == :monday or progress.wants_count

// A win is saved as the wash begins, but mustn't show before the words tell of it.
pub fn shells_shown(night: Night) -> Int {
  if @is_washing and night == @game.night() { @shells_before_wash } else { progress.shells(night) }
}

pub fn this_frame() -> Frame {
  Frame {
    game: @game,
    leaf: @leaf,
    now: @now,
    last_blows: @last_blows,
    sighted_at: @sighted_at,
    last_wash: @last_wash,
    sung_at: @sung_at,
    counts_aloud: @counts_aloud,
    may_zoom: not Window.matches_media("(prefers-reduced-motion: reduce)"),
  }
}

fn new_game(night: Night, kind: Kind) -> Game {
  Game(night, Random.below(1_000_000_000), kind: kind)
}

pub fn begin(night: Night, kind: Kind = :ordinary) {
  @leaf = :kitchen
  @game = new_game(night, kind)
  @is_paused = false
  @last_wash = none
  conductor.stop()
  Window.focus("onward")
}

// After the last night comes Sunday.
pub fn turn_to(night: Night?) {
  begin(night else :monday)
  if night is none { @leaf = :sunday }
}

pub fn catch_up_to_frame(time: F64) { advance(@clock.step_to_frame(time)) }
pub fn catch_up_to_press(time: F64) { advance(@clock.step_to_press(time)) }

fn advance(step: Size) {
  if not @is_moving { return }
  beats_before = @game.rhythm.beats_sung
  @game.advance(step)
  if @game.stage == :won { save_shells() }
  if not @game.is_singing() { return }
  conductor.cue(@game)
  if @game.rhythm.beats_sung > beats_before { conductor.begin_beat(@game) }
}

fn save_shells() {
  progress.record(@game.night(), @game.kind(), Shell.all.count(shell => @game.has_earned(shell)))
}

// Starts the song, or takes it up again.
pub fn sing() {
  if @game.stage != :waiting { @held_until = @now + breath }
  if not @is_paused { @sung_at = @now }
  @is_paused = false
  @game.sing()
}

pub fn go_to_next_verse() {
  if not @offers_next_verse { return }
  @game.cut_verse()
  sing()
}

pub fn pause() {
  if not @game.is_singing() { return }
  @is_paused = true
  conductor.stop()
}

task pause_when_left {
  loop {
    await Window.wait_for(["blur", "visibilitychange"])
    pause()
  }
}

// The song waits while the browser can't draw, and then goes on by itself.
pub fn lose_picture() {
  @has_picture = false
  conductor.stop()
}

pub fn regain_picture() {
  @has_picture = true
  @held_until = @now + breath
}

pub fn thump(player: Player, time: F64) {
  ago = (@now - time).to_int_clamped(0, longest_step)
  thump = if @is_moving { @game.thump(player, ago: ago) } else { :ignored }
  @last_blows[player] = Blow { thump, time: @now }
  conductor.play(if thump is :early | :late { :fumble(player) } else { :thump(player) })
  if thump == :raised_print {
    @sighted_at = @now
    conductor.play(:print)
  }
}

pub fn point(player: Player, way: Way) {
  if @is_paused or not @game.can_whisper() { return }
  @game.point(player, way)
  conductor.play(:point)
}

pub fn whisper(player: Player) {
  if @is_paused or not @game.can_whisper() { return }
  sitter = @game.circle().sitters[@game.whispers.finger(player).seat]
  @game.whisper(player)
  if @game.stage == :playing { return conductor.play(:whisper) }
  @last_wash = Wash { sitter, time: @now }
  @shells_before_wash = progress.shells(@game.night())
  if @game.stage == :met_all { save_shells() }
  conductor.stop()
  conductor.play(:wash)
}
