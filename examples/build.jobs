# One job succeeds, one fails, and one hangs.
compile: echo 'main.c ... ok'
lint: echo 'util.c:7: unused variable' >&2; exit 1
test: sleep 1; echo 'running 3 tests'; sleep 60
