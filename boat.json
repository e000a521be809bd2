{"ports": [
  {"name": "instruments", "listen": "127.0.0.1:10110"},
  {"name": "plotter", "listen": "127.0.0.1:10111", "bytes_per_second": 3840,
   "wants": {"DSC": 1, "DSE": 1, "DPT": 2, "RMC": 2, "HDT": 2, "VDM": 3, "other": 5}},
  {"name": "radio", "listen": "127.0.0.1:10112", "bytes_per_second": 480,
   "wants": {"RMC": 1, "GGA": 2}},
  {"name": "tablet", "listen": "127.0.0.1:10113", "bytes_per_second": 11520,
   "wants": {"DSC": 1, "DSE": 1, "other": 5}}
],
"sources": [
  {"types": ["RMC", "GGA", "GSV"], "prefer": ["instruments", "plotter"],
   "timeout_seconds": 3, "recover_seconds": 10}
]}
