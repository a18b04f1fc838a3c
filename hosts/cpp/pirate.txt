As drawn:
  frames 21-23: jaw is too fast by 3
  frames 56-70: sword arm is too fast by 3
  frames 68-73: the sword hits the hat
  frames 67-70: the air is short by 9
  frames 136-150: the air is short by 38

To clear frames 21-23: jaw is too fast by 3
  edit: jaw pose 1, position 26 -> 18
  effect: jaw to pose 1, speed 9 -> 6, air 9 -> 6
  effect: jaw to pose 2, speed 4 -> 3, air 4 -> 3
  peak air in frames 21-30: 9 -> 6

To clear frames 56-70: sword arm is too fast by 3
  edit: head pose 0, frame 66 -> 53
  edit: sword arm pose 0, frame 55 -> 46
  effect: head to pose 1, speed 3 -> 2, air 13 -> 7
  effect: sword arm to pose 1, speed 8 -> 5, air 96 -> 60
  peak air in frames 46-82: 109 -> 67

To clear frames 136-150: the air is short by 38
  edit: sword arm pose 2, frame 125 -> 118
  edit: torso pose 0, frame 135 -> 128
  effect: sword arm to pose 3, speed 5 -> 4, air 58 -> 45
  effect: torso to pose 1, air 80 -> 55
  peak air in frames 118-150: 138 -> 100

With these edits, the show passes.

A tank of 570 ml would carry him through the bow:
  frame 135: 570 ml
  frame 140: 380 ml
  frame 145: 190 ml
  frame 150: 0 ml
  frame 155: 260 ml
  frame 160: 520 ml
  frame 165: 570 ml

Here is the greeting again, with that tank.

As drawn:
  frames 21-23: jaw is too fast by 3
  frames 56-70: sword arm is too fast by 3
  frames 68-73: the sword hits the hat

To clear frames 21-23: jaw is too fast by 3
  edit: jaw pose 1, position 26 -> 18
  effect: jaw to pose 1, speed 9 -> 6, air 9 -> 6
  effect: jaw to pose 2, speed 4 -> 3, air 4 -> 3
  peak air in frames 21-30: 9 -> 6

To clear frames 56-70: sword arm is too fast by 3
  edit: head pose 0, frame 66 -> 53
  edit: sword arm pose 0, frame 55 -> 46
  effect: head to pose 1, speed 3 -> 2, air 13 -> 7
  effect: sword arm to pose 1, speed 8 -> 5, air 96 -> 60
  peak air in frames 46-82: 109 -> 67

With these edits, the show passes.

With a parrot and no tank, these give way for air:
  torso pose 1, position 30 -> 24
  parrot's wing pose 1, position 90 -> 48
With its wing marked as background:
  parrot's wing pose 1, position 90 -> 36
