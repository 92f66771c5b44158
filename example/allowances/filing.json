{"income": {"wages": 70000, "gains": 8000}}
