{"id":"a1","layer":"app","client":"ann","operation":"buy 17","start":"2027-01-07T09:00:00.000Z","end":"2027-01-07T09:00:01.000Z","outcome":"unknown","is_safe_to_repeat":true}
{"id":"b1","parent":"a1","layer":"api","client":"api-1","operation":"checkout","start":"2027-01-07T09:00:00.010Z","end":"2027-01-07T09:00:01.200Z","outcome":"unknown","is_safe_to_repeat":true}
{"id":"c1","parent":"b1","layer":"bank","client":"shop-1","operation":"charge","start":"2027-01-07T09:00:00.020Z","end":"2027-01-07T09:00:00.900Z","outcome":"unknown"}
{"id":"a2","layer":"app","client":"ann","operation":"buy 17","start":"2027-01-07T09:00:01.100Z","end":"2027-01-07T09:00:01.500Z","outcome":"success","is_safe_to_repeat":true}
{"id":"b2","parent":"a2","layer":"api","client":"api-1","operation":"checkout","start":"2027-01-07T09:00:01.110Z","end":"2027-01-07T09:00:01.200Z","outcome":"transient","is_safe_to_repeat":true,"retry_after_ms":200}
{"id":"b3","parent":"a2","layer":"api","client":"api-1","operation":"checkout","start":"2027-01-07T09:00:01.240Z","end":"2027-01-07T09:00:01.490Z","outcome":"success","is_safe_to_repeat":true}
{"id":"c2","parent":"b3","layer":"bank","client":"shop-1","operation":"charge","start":"2027-01-07T09:00:01.250Z","end":"2027-01-07T09:00:01.480Z","outcome":"success"}
{"id":"bo1","layer":"app","client":"bo","operation":"sync 1","start":"2027-01-07T09:00:05.000Z","end":"2027-01-07T09:00:05.020Z","outcome":"transient","is_safe_to_repeat":true}
{"id":"bo2","layer":"app","client":"bo","operation":"sync 1","start":"2027-01-07T09:00:05.120Z","end":"2027-01-07T09:00:05.140Z","outcome":"transient","is_safe_to_repeat":true}
{"id":"bo3","layer":"app","client":"bo","operation":"sync 1","start":"2027-01-07T09:00:05.340Z","end":"2027-01-07T09:00:05.360Z","outcome":"success","is_safe_to_repeat":true}
{"id":"cy1","layer":"app","client":"cy","operation":"sync 1","start":"2027-01-07T09:00:05.001Z","end":"2027-01-07T09:00:05.021Z","outcome":"transient","is_safe_to_repeat":true}
{"id":"cy2","layer":"app","client":"cy","operation":"sync 1","start":"2027-01-07T09:00:05.121Z","end":"2027-01-07T09:00:05.141Z","outcome":"transient","is_safe_to_repeat":true}
{"id":"cy3","layer":"app","client":"cy","operation":"sync 1","start":"2027-01-07T09:00:05.341Z","end":"2027-01-07T09:00:05.361Z","outcome":"success","is_safe_to_repeat":true}
{"id":"di1","layer":"app","client":"di","operation":"sync 1","start":"2027-01-07T09:00:05.002Z","end":"2027-01-07T09:00:05.022Z","outcome":"transient","is_safe_to_repeat":true}
{"id":"di2","layer":"app","client":"di","operation":"sync 1","start":"2027-01-07T09:00:05.122Z","end":"2027-01-07T09:00:05.142Z","outcome":"transient","is_safe_to_repeat":true}
{"id":"di3","layer":"app","client":"di","operation":"sync 1","start":"2027-01-07T09:00:05.342Z","end":"2027-01-07T09:00:05.362Z","outcome":"success","is_safe_to_repeat":true}
{"id":"c9","parent":"b8","layer":"bank","client":"shop-2","operation":"refund","start":"2027-01-07T09:00:07.000Z","end":"2027-01-07T09:00:07.040Z","outcome":"success"}
