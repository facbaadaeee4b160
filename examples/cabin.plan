box panel ceiling door bed
supply in panel
color switched red

cable A from panel   to ceiling cores 2+E length 4.5
cable B from ceiling to door    cores 3+E
cable C from ceiling to bed     # not bought yet

switch entry   in door
switch bedside in bed
lamp cabin in ceiling by entry bedside
