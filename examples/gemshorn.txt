Exercise 1: the Gemshorn
interval: 20 m
     .-------1800---------------------.
    /  .----------------------------.  \     .---------.
   /  /  .---------.     .--------.  \  \   /  .1900-.  \
  |  |  /  .-----.  \   / v .----. \  |  |  | |       | |
  |  | |  (       )  |  |   | v  | |  |  |  \  '-----'  /
  |  |  \  '-----'  /   \   '----' /  |  |   '---------'
   \  \  '---------'     '--------'  /  /
    \  '----------------------------'  /       .-----.
     '--------------------------------'       (       )
                                               '-----'
