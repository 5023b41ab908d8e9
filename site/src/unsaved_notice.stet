// Says when a reload would lose results or fixes.
import icons { Icon }
import ./dashboard

pub view UnsavedNotice() {
  <div class="unsaved" role="status">
    if dashboard.has_changes_to_download {
      <p>
        <strong>"This fleet has changes that haven't been downloaded."</strong>
        " A reload or another fleet would drop them."
      </p>
      <button class="small" on.click={dashboard.download_counts()}>
        <Icon name={icons.download}/>"Download the counts"
      </button>
    }
  </div>
}
