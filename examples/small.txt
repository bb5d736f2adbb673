# Lines like this one are comments.
title: My board
wait: 1
press: 2.5
buried above: 10
grid: 2 by 3
favorite: Pizza, please | 6 a day

page: Home
| Yes     | No | -> Food
| Help me |    | I'm hungry -> Food

page: Food
| Water | Pizza, please | -> Home
