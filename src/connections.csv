name,     share, min_kbps, max_kbps, min_rtt_ms, max_rtt_ms, min_slowdown, max_slowdown
fiber,    20,    50000,    300000,   5,          25,         1,            1.5
wifi,     25,    8000,     50000,    15,         60,         1,            3
4g,       30,    4000,     20000,    45,         120,        2,            5
weak-4g,  15,    1200,     4000,     100,        220,        3,            7
3g,       10,    400,      1600,     200,        450,        4,            9
