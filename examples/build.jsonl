{"at": 0, "job": "compile", "out": "main.c ... "}
{"at": 5, "job": "lint", "err": "util.c:7: unused variable\n"}
{"at": 40, "job": "compile", "out": "ok\nutil.c ... ok\n"}
{"at": 45, "job": "lint", "out": "1 problem"}
{"at": 45, "job": "lint", "exit": 1}
{"at": 60, "job": "test", "out": "running 3 tests\ntest_parse ... "}
{"at": 1250, "job": "compile", "exit": 0}
