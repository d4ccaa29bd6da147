/* While a dialog is open, the messages have the top of the window and it has the rest. */
.with-messages {
  --most-room: clamp(6rem, 100dvh - 20rem, 50dvh);
  --room: min(var(--messages), var(--most-room));
}

.with-messages :global(dialog) { top: var(--room); max-height: calc(100% - var(--room) - 34px) }

.with-messages:has(:global(dialog[open])) :global(.toasts) {
  --toasts-inset: 0 0 auto;
  display: flex;
  flex-direction: column;
  max-height: var(--most-room) !important;
  margin-inline: auto;
  overflow-y: auto;
}

/* If they have to scroll, those that matter most come first. */
.with-messages :global(.toast[data-kind="warning"]) { order: -2; font-size: 0.875rem }
.with-messages :global(.toast[data-kind="error"]) { order: -1 }
