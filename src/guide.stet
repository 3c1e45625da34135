// The words that teach the game. Their numbers come from the rules, so the two can't drift apart.
import ./board {
  hamper_size, inspect_price, loads_each, machine_capacity, pull_price, starting_coins, weeks,
}
import ./deck { Color, Temperature }
import ./dye { drain_shares }
import ./game { Refusal }
import ./roster { Roster }
import ./wash { stain_drops }

pub fn welcome(roster: Roster) -> Text {
  others = "{roster.name(:bea)}, {roster.name(:otis)} and {roster.name(:priya)}"
  house = if roster.is_shared() {
    "{roster.name(:you)}, {others} share three washing machines"
  } else {
    "You share three washing machines with {others}"
  }

  """
    SOMEBODY'S RED SOCK

    {house}, to save money.
    Clean clothes score. Hot washes score more, and make dye run. One of you
    has a red sock. Type "rules" to learn more, or "help" for the commands.
    """
}

pub fn rules() -> Text {
  dials = Temperature.all.map(
    dial => "  {dial.name.pad_end(6)}{dial.bleeds}% of the dye runs, bonus +{dial.bonus}"
  )
  sources = Color.all.map(color => "{color.source.title} {color.supply}")
  """
    The deal. Everyone has six garments: a best one, some linen, a top, one of the
    smalls, a synthetic and a dyed one. The dyed ones hold these drops of dye:
      {sources.join(", ")}, faded hoodie 0

    A week. {hamper_size} of your garments land in your hamper, stained ones first. Take turns
    adding them face down, until everyone has played {loads_each}. A machine holds {machine_capacity}.
    Three of you then set a dial each, everyone gets a last call, and they run.

    A wash. Some of each garment's dye runs into the water:
    {dials.join("\n")}
    Each garment then takes as many shares of that as its soak, and the drain
    takes {drain_shares}. {stain_drops} drops make a stain, which bleeds in later washes and may wash out.
    A garment that comes out unstained scores its points and the bonus.

    Coins. You have {starting_coins} for the whole game. On any of your turns, pay {inspect_price} to inspect
    a card, or {pull_price} to pull one of your own back into your hamper.

    The end. After {weeks} weeks, each unstained garment that you own scores its points
    once more, and each coin scores 1. The highest total wins.

    The odds. "Could hide" supposes that people load at random. They don't.
    """
}

pub table explain(refusal: Refusal) -> Str {
  :wrong_time    => "It isn't the time for that."
  :not_in_hamper => "That isn't in your hamper."
  :machine_full  => "That machine is full."
  :no_such_card  => "No machine has a card with that number."
  :already_seen  => "You already know what that is."
  :not_yours     => "You can only pull out your own."
  :too_few_coins => "You can't afford that."
}

expect rules().lines().all(line => line.size <= 80)
