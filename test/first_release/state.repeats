Ö‚½ºôP’a^+a€‚[	ˆ
>¯“¸@·è™t:ëú0´EÝÏ