{"settings":{"table_width":2400000000,"table_depth":1200000000,"track_width":16500000,"headroom":60000000,"slack":{"position":2000000,"heading":1000,"height":1000000}},"parts":[[1,{"shape":{"straight":180000000},"owned":8,"name":""}],[2,{"shape":{"curve":[360000000,30000]},"owned":20,"name":""}],[3,{"shape":{"ramp":[180000000,15000000]},"owned":8,"name":""}],[4,{"shape":{"switch":[180000000,360000000,30000,"left"]},"owned":1,"name":""}],[5,{"shape":{"curved_ramp":[360000000,30000,10000000,"left"]},"owned":12,"name":""}]],"pieces":[{"part":1,"origin":{"point":{"x":1009338483,"y":984677124,"z":0},"heading":315000}},{"part":1,"origin":{"point":{"x":1136617703,"y":857397903,"z":0},"heading":315000}},{"part":1,"origin":{"point":{"x":1263896924,"y":730118683,"z":0},"heading":315000}},{"part":1,"origin":{"point":{"x":1391176144,"y":602839462,"z":0},"heading":315000}},{"part":2,"origin":{"point":{"x":1518455365,"y":475560241,"z":0},"heading":315000}},{"part":2,"origin":{"point":{"x":1679838950,"y":382385385,"z":0},"heading":345000}},{"part":2,"origin":{"point":{"x":1866188663,"y":382385386,"z":0},"heading":15000}},{"part":5,"origin":{"point":{"x":2027572248,"y":475560243,"z":0},"heading":45000}},{"part":5,"origin":{"point":{"x":2120747104,"y":636943828,"z":10000000},"heading":75000}},{"part":5,"origin":{"point":{"x":2120747103,"y":823293541,"z":20000000},"heading":105000}},{"part":5,"origin":{"point":{"x":2027572246,"y":984677125,"z":30000000},"heading":135000}},{"part":5,"origin":{"point":{"x":1866188661,"y":1077851981,"z":40000000},"heading":165000}},{"part":5,"origin":{"point":{"x":1679838948,"y":1077851980,"z":50000000},"heading":195000}},{"part":1,"origin":{"point":{"x":1518455364,"y":984677124,"z":60000000},"heading":225000}},{"part":1,"origin":{"point":{"x":1391176143,"y":857397903,"z":60000000},"heading":225000}},{"part":1,"origin":{"point":{"x":1263896922,"y":730118683,"z":60000000},"heading":225000}},{"part":1,"origin":{"point":{"x":1136617702,"y":602839462,"z":60000000},"heading":225000}},{"part":5,"origin":{"point":{"x":847954897,"y":382385385,"z":50000000},"heading":15000}},{"part":5,"origin":{"point":{"x":661605184,"y":382385384,"z":40000000},"heading":345000}},{"part":5,"origin":{"point":{"x":500221599,"y":475560240,"z":30000000},"heading":315000}}]}
