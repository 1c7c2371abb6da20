.pack { display: grid; gap: 6px; margin: 0; padding: 0; }
li { display: flex; align-items: center; gap: 10px; margin: 0; padding: 6px 10px; border: 1px solid var(--rule); border-radius: 14px; background: var(--paper); }
li > div { display: flex; flex: 1; flex-wrap: wrap; align-items: center; justify-content: space-between; }
h3 { color: var(--ink); font-size: 1.1rem; }
small { width: 100%; color: var(--muted-foreground); font-size: 0.76rem; }

.chasing { padding: 1px 9px; border-radius: 99px; background: #e2efd5; color: #2c5a21; font-size: 0.8rem; font-weight: 600; }
.chasing.after-fox { background: #ffdcd8; color: #a3231a; }
