# Writing Down Idle Parts

An HTTP service on Postgres that values an engineering firm's slow-moving spare parts at year end.
