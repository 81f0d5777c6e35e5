// What the server tells a newcomer.
import ./deal { max_waiters }
import ./dessert { Dessert, ice_keeps_until, souffle_keeps_until }
import ./lift { closing_minute, top_floor }
import ./outcome { lift_capacity, stray_tip }

pub const greeting = """
  Welcome to the Dessert Lift, a card game for waiters who share one small lift.
  Type join NAME to play, rules to learn how, or help for the commands.
  """

pub const first_steps = """
  Plan in secret: load your desserts (load ice souffle), fill in the floors on
  your bell cards (ring FLOOR at MINUTE), see what your plan would do by itself
  (preview), and then type ready.
  """

pub const commands = """
  join NAME [HOTEL]     join a hotel's staff, to play with whoever else is there
  rejoin NAME HOTEL CODE
                        take your seat back, with the code you got on joining
  hire NAME             add a robot waiter to your hotel, between games
  fire NAME             remove a robot waiter, between games
  start                 start a game with everybody in your hotel
  load DESSERT ...      choose the desserts you load, front first: load ice cake
  ring FLOOR at MINUTE  play your bell card for that minute: ring 6 at 2
  clear                 take back your whole plan
  preview               show your plan's trip and tips if everybody else passed
  ready                 let the lift go (you can change your plan until it does)
  pass                  load nothing, ring nothing, and let the lift go
  look                  show the round and your plan again
  rules, help, quit
  """

pub const rules: Text = """
  You're one of up to {max_waiters} waiters in a hotel with {top_floor} floors above its kitchen.
  Each round, everybody sees which floors ordered what. In secret, you choose
  which of your guests' desserts to load, and a floor for each of your bell
  cards. A card rings at its own minute, and may call the lift to any floor.

  Loading. The waiters take turns: everybody's first dish, then everybody's
  second, and so on. The lift holds {lift_capacity}, and the rest stay in the kitchen.

  The lift sets off upward, and takes a minute to move a floor or to stop. It
  stops at every floor where a call is waiting, never reverses while there's a
  call ahead, and rests where it is when there are none. At every stop the
  frontmost dish gets off, whoever ordered it. Service ends after minute {closing_minute}.

  Tips. A guest tips their own waiter for a dessert in good condition:
    ice      {Dessert.ice.tip} coins, but it melts after minute {ice_keeps_until}
    souffle  {Dessert.souffle.tip} coins, but it sinks after minute {souffle_keeps_until}, or if the lift reverses
    cake     {Dessert.cake.tip} coins, and it keeps
  A good dessert that another guest ordered earns {stray_tip} coin. The most tips win.

  So work out where your dish stands in the line, and make that stop yours.
  """
