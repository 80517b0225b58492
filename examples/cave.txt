###########
#.....#####
#..#..#####
#.....#####
###+#######
