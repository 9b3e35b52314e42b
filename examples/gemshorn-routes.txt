Routes for exercise 1, typed over a copy of its sketch
interval: 20 m
     .-------1800---------------------.
    /  .----------------------------.  \     .---------.
   /  /  .---------.     .--------.  \  \   /  .1900-.  \
  |  |  /  .-----.  \   / v .----. \  |  | aaaaaaaa   | |
Aaaaaaaaaaaaaaaaaaaaaaaaaaaaaaaaaaaaaaaaaaa \  '-----'  /
  |  |  \  '-----'  /   \   '----' /  |  |   '---------'
   \  \  '---------'     '--------'  /  /
    \  '----------------------------'  /       .-----.
     '--------------------------------'       (       )
                                               '-----'
