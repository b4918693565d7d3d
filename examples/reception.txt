                  Mia    Ana    Ben    Leo
               +----------------------------+
               |         Head table         |
               +----------------------------+

          Grandma                              Priya
         .-------.                           .-------.
  Omar  /         \  Aunt Jo   Uncle Ray    /         \  Sam
       |   Roses   |                       |  Lilies   |
  Nell  \         /  Carl            Dee    \         /  Tess
         '-------'                           '-------'
           Hugo                                empty

                       Ivy       Jack
                +--------------------------+
                |         Friends          |
                |   +------------------+   |
                |   |                  |   |
            Kim |   | Lars        Noor |   | Pete
          Quinn |   | Rita         Uma |   | Vic
                +---+                  +---+

                         [Entrance]
