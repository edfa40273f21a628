
2650527153 35075 32 2 4898
