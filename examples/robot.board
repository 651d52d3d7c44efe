# A robot: it beeps twice once its button has settled, and drives all the while.
lines 6
levels 4
ram 64

peripheral button line 0
peripheral rtc    line 1
alarm rtc

task press priority 3 on button
  cancel settle   # Each bounce begins the wait again.
  start settle after 5
  work 1

task settle priority 2
  work 1
  start beep 1 after 2
  start beep 2 after 6

task beep priority 2 limit 2 message 1
  work 2

task drive priority 1 stack 4
  work 9
  start drive

boot drive
fire button at 1
fire button at 3
fire button at 6
