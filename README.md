# The Dessert Lift

A card game for one to four waiters who share one small lift, played over plain TCP.
