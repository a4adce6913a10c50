{"id":"0664679a16366048ce7d6c6c091fa354","version":1,"status":"applied","prepared":{"member_id":"m0664679a15e45851af5aae04232bdb31","name":"admin","at":"2027-01-06T14:33:09.820Z"},"applied":{"member_id":"m0664679a15e45851af5aae04232bdb31","name":"admin","at":"2027-01-06T14:33:09.821Z"},"stale":[],"conflicts":[],"records":[{"staging_id":"stg_0664679a162e902feb68051e3e35df11","live_id":"[REDACTED]","kind":"page","selected":true,"action":"create","fields":[{"name":"price","change":"staging_only","staging":100}]}]}
{"id":"0664679a16460075b15a2315a29506d3","version":1,"status":"applied","prepared":{"member_id":"m0664679a15e45851af5aae04232bdb31","name":"admin","at":"2027-01-06T14:33:09.824Z"},"applied":{"member_id":"m0664679a15e45851af5aae04232bdb31","name":"admin","at":"2027-01-06T14:33:09.825Z"},"stale":[],"conflicts":[],"records":[{"staging_id":"stg_0664679a162e902feb68051e3e35df11","live_id":"[REDACTED]","kind":"page","selected":true,"action":"update","fields":[{"name":"price","change":"staging_only","baseline":100,"staging":200,"production":100}]}]}
{"id":"0664679a165d705a9475531de91e0b86","version":2,"status":"prepared","prepared":{"member_id":"m0664679a15e45851af5aae04232bdb31","name":"admin","at":"2027-01-06T14:33:09.830Z"},"stale":[],"conflicts":[],"records":[{"staging_id":"stg_0664679a162e902feb68051e3e35df11","live_id":"[REDACTED]","kind":"page","selected":true,"action":"update","fields":[{"name":"price","change":"conflict","baseline":200,"staging":300,"production":250,"choice":"staging"}]}]}
{"id":"0664679a1665403bdd75701424f77c29","version":1,"status":"prepared","prepared":{"member_id":"m0664679a15e45851af5aae04232bdb31","name":"admin","at":"2027-01-06T14:33:09.832Z"},"stale":[],"conflicts":[{"record":"[REDACTED]","field":"price"}],"records":[{"staging_id":"stg_0664679a162e902feb68051e3e35df11","live_id":"[REDACTED]","kind":"page","selected":true,"action":"unchanged","fields":[{"name":"price","change":"conflict","baseline":200,"staging":300,"production":250}]}]}
{"id":"0664679a166d10b03cf77e04def7a563","version":1,"status":"reversed","prepared":{"member_id":"m0664679a15e45851af5aae04232bdb31","name":"admin","at":"2027-01-06T14:33:09.834Z"},"applied":{"member_id":"m0664679a15e45851af5aae04232bdb31","name":"admin","at":"2027-01-06T14:33:09.835Z"},"reversed":{"member_id":"m0664679a15e45851af5aae04232bdb31","name":"admin","at":"2027-01-06T14:33:09.836Z"},"stale":[],"conflicts":[],"records":[{"staging_id":"stg_0664679a166928a2816e0aa51f2cd709","live_id":"[REDACTED]","kind":"page","selected":true,"action":"create","fields":[{"name":"title","change":"staging_only","staging":"Offer"},{"name":"shown","change":"staging_only","staging":true},{"name":"items","change":"staging_only","staging":["See",{"link":"[REDACTED]","label":"Prices"}]}]}]}
